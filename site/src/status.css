/* There's room for most advice, so that the sums below it seldom move. */
.saying { flex: 1 1 26rem; display: flex; align-items: center; gap: 0.75rem; min-height: 3rem; outline: none }
.saying :is(button, a) { flex: none }

.advice { flex: 1; margin: 0; font-size: 1.05rem; line-height: 1.4; color: var(--pearl) }
.advice.warning { color: #ffb9b0 }

@media (width < 35.5rem) {
  .saying { min-height: 4.7rem }
  .advice { font-size: 0.9rem; line-height: 1.3 }
}

@media (width >= 35.5rem) and (height < 30rem) {
  .saying { flex-direction: column; align-items: stretch; gap: 0.3rem; min-height: auto }
  .advice { font-size: 0.85rem; line-height: 1.25 }

  /* A refusal's words get shorter once no second digit can join, and its button mustn't move. */
  .advice:has(+ .through) { min-height: 4lh }

  /* The button gives up some height to a row of strikes. */
  .saying:has(+ :global(.strikes)) button { height: 2rem; min-height: 0; padding-block: 0 }
}
