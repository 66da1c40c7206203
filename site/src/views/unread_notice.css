.unread {
  display: flex;
  flex-wrap: wrap;
  align-items: center;
  gap: 0.5rem 1rem;
  margin-bottom: 0.6rem;
}

p { flex: 1 1 20rem; margin: 0; }

@media print {
  .unread { display: none; }
}
