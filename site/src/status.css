/* Two lines hold most advice, so the sums seldom move. layouts.css's --panel-height counts on 3rem. */
.saying { flex: 1 1 26rem; display: flex; align-items: center; gap: 0.75rem; min-height: 3rem; outline: none }
.saying :is(button, a) { flex: none }

.advice { flex: 1; margin: 0; font-size: 1.05rem; line-height: 1.4; color: var(--pearl) }
.advice.warning { color: #ffb9b0 }
