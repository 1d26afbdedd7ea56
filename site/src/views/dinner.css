.request, .offer { padding-top: 0.7rem; border-top: 1px solid var(--rule) }
.request header { display: flex; align-items: baseline; justify-content: space-between; gap: 1rem }
.request h3 { font-size: 1.3rem }
.price { font-weight: 600; white-space: nowrap }
.plea { margin: 0.3rem 0 0.7rem; font: italic 1.08rem/1.35 var(--serif) }

.offer { display: grid }
.offer .aside { margin-bottom: 0.4rem }

.loose-ends { display: flex; flex-wrap: wrap; gap: 0.25rem }
.loose-ends h3 { width: 100% }
.loose-ends button { gap: 0.1rem; padding-inline: 0.25rem 0.55rem; border-color: var(--rule); background: #fffaee }

.eyebrow b { color: #a3262f }
