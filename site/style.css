@import "stet/look";

/* The blue of hospital linen's stripe. Red is kept for stalls and lateness. */
@palette { color: #1f63b5; gray: cool }

.short-form { max-width: 28rem }

.door {
  display: grid;
  grid-template-columns: repeat(auto-fit, minmax(min(100%, 18rem), 24rem));
  gap: 2rem 4rem;
  place-content: center;
  align-items: center;
  min-height: 100dvh;
  padding: 1.5rem;
  background: linear-gradient(var(--selected), var(--background) 70%);
}
.pitch > svg { width: 3.5rem; height: 3.5rem; color: var(--primary-text) }
.pitch > .name { font-size: 2rem; font-weight: 700; line-height: 1.1; letter-spacing: -0.02em }

.signed-out { visibility: hidden }
.sign-in-again { width: 26rem; border: 0; background: none; box-shadow: none }
.sign-in-again[open] { display: grid; gap: 1rem }
.sign-in-again > .row { order: -1 }
.sign-in-again::backdrop { background: var(--background) }
fieldset[name=code] { display: contents }
