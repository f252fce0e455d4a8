li { flex-wrap: nowrap }
li > div { min-width: 0; overflow-wrap: anywhere }
li small { white-space: normal }
.what:only-child { margin: 0 }

.lamp {
  display: grid;
  flex: none;
  place-items: center;
  width: 2.25rem;
  height: 2.25rem;
  border: 1px solid var(--border);
  border-radius: 50%;
  print-color-adjust: exact;
}

.set-aside .lamp { opacity: 0.35 }
.set-aside .what { color: var(--muted-foreground); text-decoration: line-through }
.conflict { color: var(--destructive); font-weight: 600 }
