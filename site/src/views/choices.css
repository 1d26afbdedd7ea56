.choices { display: grid; gap: 0.4rem }
.choices:empty { display: none }

.choice {
  display: grid;
  justify-content: start;
  gap: 0;
  height: auto;
  padding: 0.4rem 0.8rem;
  border: 1.5px solid var(--rule);
  background: none;
  box-shadow: none;
  color: var(--ink);
  line-height: 1.3;
  text-align: start;
  white-space: normal;
}

.choice strong { font: 600 1.05rem var(--serif) }
.choice small { color: var(--faint-ink); font-size: 0.8rem; font-weight: 400 }
.choice.promise { border: 1.5px dashed var(--expected); background: #8a6be01a }
.choice:is(.fund, .sell) { border-color: var(--real); background: #e0a52826 }
.choice.call-off { border-color: var(--fallen) }
.choice:enabled:hover { box-shadow: 0 2px 8px #0003; translate: 0 -1px }
.choice:disabled { border-color: var(--rule); background: none; opacity: 0.7 }
.choice:disabled strong { color: var(--faint-ink); font-weight: 400 }
