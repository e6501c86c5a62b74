.welcome {
  display: grid;
  grid-template-columns: repeat(auto-fit, minmax(min(100%, 20rem), 27rem));
  place-content: center;
  align-items: center;
  gap: 2rem 4rem;
  min-height: 100dvh;
  padding: 1.5rem;
  background: radial-gradient(70rem 40rem at 15% 0%, var(--glow), transparent);
}

.pitch { display: grid; gap: 1.25rem }
.name { display: flex; align-items: center; gap: .5rem; color: var(--primary-text); font-weight: 700 }
h1 { margin: 0; max-width: 10ch; font-size: clamp(2.25rem, 6vw, 3.75rem); line-height: 1.05 }
ul { display: grid; gap: 1rem; margin: 0; padding: 0 }
li { display: flex; align-items: center; gap: .875rem }
