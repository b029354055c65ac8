section { outline: none }
.all-clear { display: flex; gap: 0.5rem; align-items: center; padding: 1rem; border-radius: var(--radius); background: #e9f2e8; color: #24503f }
.finding { margin: 0; border: 1px solid #ecd2cc; border-radius: var(--radius); overflow: hidden }

.summary {
  display: grid;
  grid-template-columns: auto 1fr;
  gap: 0 0.5rem;
  width: 100%;
  padding: 0.5rem 0.625rem;
  border-radius: 0;
  background: #fcefec;
  text-align: start;
}

.letter {
  display: grid;
  grid-row: span 2;
  place-items: center;
  width: 1.375rem;
  height: 1.375rem;
  border-radius: 50%;
  background: var(--jam);
  color: white;
  font-size: 0.75rem;
  font-weight: 700;
}

.detail, .sentence { color: var(--muted-foreground); font-size: 0.8125rem; line-height: 1.35 }
.no-fix { padding: 0.5rem 0.625rem }

.fix {
  display: flex;
  flex-wrap: wrap;
  gap: 0 0.5rem;
  align-items: baseline;
  width: 100%;
  padding: 0.4375rem 0.625rem;
  border-top: 1px solid var(--border);
  border-radius: 0;
  outline-offset: -2px;
  text-align: start;
}

.fix:hover { background: #eef4ed }
.fix small { color: #2c6b3f }
.sentence { flex-basis: 100% }
.apply { margin-inline-start: auto; color: var(--primary-text); font-size: 0.8125rem; font-weight: 600; text-decoration: underline }

.crossings ul { margin: 0; padding-inline-start: 1.125rem; font-size: 0.8125rem }
