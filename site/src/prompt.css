.prompt {
  margin: 0;
  padding: 8px 20px;
  border-radius: 22px;
  background: #fffdf7e0;
  font-size: 1.15rem;
  font-weight: 700;
  line-height: 1.3;
  text-align: center;
}

@media (max-width: 640px) {
  .prompt { padding: 5px 14px; font-size: 0.92rem; }
}

@media (max-height: 500px) {
  .prompt { padding: 3px 10px; font-size: 0.8rem; line-height: 1.2; }
}
