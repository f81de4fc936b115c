.refusal {
  position: fixed;
  z-index: 5;
  inset: auto 0.75rem 1rem;
  display: flex;
  align-items: center;
  gap: 1rem;
  max-width: 36rem;
  margin-inline: auto;
  padding: 0.75rem 0.5rem 0.75rem 1rem;
  background: var(--ticket);
  border: 1px solid var(--bad);
  border-radius: 12px;
  box-shadow: 0 10px 36px #0004;
}

.refusal > div {
  flex: 1;
  min-width: 0;
  overflow-wrap: anywhere;
}

strong {
  font-size: 1.05rem;
  color: var(--bad);
}

p { margin: 0.2rem 0 }

button { align-self: start }

@media (prefers-reduced-motion: no-preference) {
  .refusal { animation: rise 200ms ease-out }
}

@keyframes rise {
  from {
    opacity: 0;
    translate: 0 1rem;
  }
}

@media (width < 44rem) {
  .refusal { --shirt-width: 4.5rem }
}
