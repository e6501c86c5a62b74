a { position: relative }

.waiting {
  position: absolute;
  inset: -.25rem -.25rem auto auto;
  min-width: 1.125rem;
  border-radius: 1rem;
  background: var(--primary);
  color: var(--primary-foreground);
  font-size: .6875rem;
  font-weight: 700;
  line-height: 1.125rem;
  text-align: center;
}

/* On a phone the links are tabs along the bottom, and the count sits on the icon. */
@media (max-width: 48rem) {
  .waiting { inset: .125rem auto auto calc(50% + .375rem) }
}
