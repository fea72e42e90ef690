.masthead, main { width: min(100%, 96rem); margin-inline: auto; padding-inline: clamp(0.75rem, 2.5vw, 2rem) }
.masthead { display: flex; align-items: center; gap: 0.5rem; padding-block: 0.9rem }

.desk { display: grid; grid-template-columns: 1fr 19rem; gap: 1rem }
.talk { display: flex; flex-direction: column; justify-content: space-between }
