.unsaved {
  inset: 0 0 auto;
  display: flex;
  flex-wrap: wrap;
  align-items: center;
  gap: 0.35rem 1rem;
  width: auto;
  max-height: 40dvh;
  margin: 0;
  padding: 0.5rem 1rem;
  border: 0;
  border-radius: 0;
  box-shadow: 0 1px 6px rgb(0 0 0 / 25%);
  background: light-dark(#fdeec2, #3d2f0c);
  color: var(--foreground);
}

p { flex: 1 1 20rem; margin: 0; }
.row, button { max-width: 100%; }
span { overflow: hidden; text-overflow: ellipsis; }

@media print {
  .unsaved { display: none; }
}
