.prompt {
  position: absolute;
  top: 12px;
  left: 50%;
  width: max-content;
  max-width: calc(100% - 24px);
  margin: 0;
  padding: 8px 20px;
  translate: -50% 0;
  border-radius: 22px;
  background: #fffdf7e0;
  font-size: 1.15rem;
  font-weight: 700;
  line-height: 1.3;
  text-align: center;
  pointer-events: none;
}

@media (max-width: 640px), (max-height: 500px) {
  .prompt { top: 6px; padding: 5px 14px; font-size: 0.92rem; }
}
