.legend {
  display: flex;
  flex-wrap: wrap;
  justify-content: center;
  gap: 0 14px;
  margin: 0;
  padding: 8px 18px;
  border-radius: 22px;
  background: #fffdf7e0;
  font-weight: 700;
  list-style: none;
}

li { display: flex; align-items: center; gap: 5px; margin: 0; }

span { width: 1em; height: 1em; border-radius: 50%; box-shadow: 0 0 0 1px #33292b55; }

@media (max-width: 640px) {
  .legend { gap: 0 10px; padding: 5px 12px; font-size: 0.8rem; }
}

@media (max-height: 500px) {
  .legend { gap: 0 8px; padding: 3px 10px; font-size: 0.72rem; line-height: 1.2; }
}
