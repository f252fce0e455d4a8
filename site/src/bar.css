.track { position: relative; isolation: isolate; display: flex; align-items: center; min-height: 3.75rem }
.track > i { position: absolute }
.track > small { position: relative; z-index: 1; margin-inline: auto; background: var(--card) }
i { print-color-adjust: exact }

.rule { inset-block: 0; border-left: 1px solid var(--border); opacity: 0.7 }
.limit { inset-block: 0; border-left: 2px dashed var(--destructive) }

.piece { height: 1.5rem }
.solid { background: var(--certain) }
.pale { background: var(--doubtful) }
/* One report can end a cut's bar and begin the next, so this keeps the two apart. */
.pale + .pale { border-left: 3px solid var(--card) }
.unwatched { height: 0.25rem; background: var(--doubtful) }
.open_start { background: linear-gradient(to right, transparent, var(--doubtful) min(3rem, 90%)) }
.open_end { background: linear-gradient(to left, transparent, var(--doubtful) min(3rem, 90%)) }
.conflicting {
  border: 1px solid var(--certain);
  background: repeating-linear-gradient(135deg, var(--certain) 0 1px, transparent 1.5px 6px);
}

.dot { width: 0.7rem; height: 0.7rem; border: 1.5px solid; border-radius: 50% }
.track .dot { translate: -50% }
.on { border-color: #7a4f00; background: var(--candle); box-shadow: 0 0 6px 1px var(--candle) }
.off { border-color: #fff; background: var(--night) }

.ruler { position: relative; height: 2rem; color: var(--muted-foreground); font-size: 0.7rem }
.ruler > span {
  position: absolute;
  bottom: 0;
  display: grid;
  translate: -50%;
  line-height: 1.35;
  text-align: center;
  white-space: nowrap;
}
.ruler b { color: var(--foreground); font-weight: 600 }

.legend { display: flex; flex-wrap: wrap; gap: 0.25rem 1.1rem; margin: 0; font-size: 0.8rem }
.legend span { display: flex; align-items: center; gap: 0.4rem; color: var(--muted-foreground) }
.legend i:not(.dot, .unwatched) { height: 0.75rem }
.legend i:not(.dot, .limit) { width: 1.4rem }
