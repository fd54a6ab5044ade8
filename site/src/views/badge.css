.dancer-badge {
  display: inline-grid;
  place-items: center;
  width: 1.9rem;
  height: 1.9rem;
  color: var(--on-dancer);
  font-size: 0.75rem;
  font-weight: 700;
  print-color-adjust: exact;
}

.leader { border-radius: 25%; background: var(--leader) }
.follower { border-radius: 50%; background: var(--follower) }
