.to-basket {
  display: flex;
  flex-wrap: wrap;
  align-items: end;
  gap: 0.75rem;
  margin-top: 1.25rem;
  padding-top: 1rem;
  border-top: 1px solid var(--border);
}

.to-basket > p { flex: 1 1 16rem; margin: 0 }
.to-basket input { width: 6rem }
.to-basket > button { align-self: end }
