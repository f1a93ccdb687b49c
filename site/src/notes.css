.notes { display: grid; flex: none; gap: 0.4rem; max-height: 40dvh; overflow-y: auto }

.note {
  display: flex;
  align-items: start;
  gap: 0.5rem;
  margin: 0;
  padding: 0.5rem 0.6rem;
  border-radius: var(--radius);
  background: #dfeaf5;
  color: #17477c;
  font-size: 0.875rem;
}

.note span { flex: 1; min-width: 0; overflow-wrap: anywhere }
.note > :global(svg) { flex: none; margin-top: 0.15rem }
.all-clear { background: #e0ecd2; color: #2f5a26 }
.mixup { background: #fbdcd3; color: #861712 }
.mixup button { align-self: center; background: #b8231f; color: #fff }
