h2 { margin: 0; }

.examples { display: flex; flex-wrap: wrap; justify-content: center; align-items: start; gap: 10px; margin: 16px 0; }
.examples > * { flex: 0 1 136px; }

.animal {
  display: grid;
  gap: 6px;
  padding: 10px;
  border-radius: 16px;
  background: var(--table);
  font-size: 0.9rem;
  font-weight: 700;
  text-align: center;
}

.animal:hover { background: #ffe28a; }

.thumbnail { width: 100%; height: 90px; }

.kept { display: grid; }
.kept > .ghost { min-height: 44px; font-size: 0.9rem; }

.question { width: min(22rem, 100vw - 48px); text-align: center; }
.question .thumbnail { height: min(180px, 35dvh); margin-top: 12px; }

.answers { display: flex; gap: 10px; }
.answers button { flex: 1; min-height: 44px; font-weight: 700; }
.answers.early { opacity: 0.6; pointer-events: none; }
