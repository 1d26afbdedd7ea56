.news { display: grid; gap: 0.35rem; padding: 0; list-style: none }
li { display: flex; align-items: start; gap: 0.4rem; margin: 0; font: 1rem/1.3 var(--serif); animation: arrive 0.6s var(--delay) backwards }

@keyframes arrive { from { opacity: 0; translate: 0 -4px } }
