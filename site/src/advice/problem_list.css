ul { display: grid; align-content: start; gap: 2px; max-height: 250px; margin: 0; padding: 0; overflow-y: auto; outline: none; list-style: none }
li { margin: 0 }

.problem {
  display: flex;
  align-items: start;
  justify-content: start;
  gap: 8px;
  width: 100%;
  padding: 6px 8px;
  border-radius: 8px;
  font-size: 12.5px;
  line-height: 1.35;
  text-align: left;
  white-space: normal;
  text-wrap: pretty;
  outline-offset: -2px;
}

.problem:hover { background: var(--page) }
.problem[aria-current="true"] { background: var(--trouble-wash) }
.problem :global(svg) { flex: none; margin-top: 1px; color: var(--trouble) }
