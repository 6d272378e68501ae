h2 { margin: 0; }

.examples { display: flex; flex-wrap: wrap; justify-content: center; gap: 10px; margin: 16px 0; }

.examples button {
  display: grid;
  flex: 0 1 136px;
  gap: 6px;
  padding: 10px;
  border-radius: 16px;
  background: var(--table);
  font-size: 0.9rem;
  font-weight: 700;
  text-align: center;
}

.examples button:hover { background: #ffe28a; }

svg { width: 100%; height: 90px; }
