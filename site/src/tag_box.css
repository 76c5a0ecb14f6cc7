.tags { display: flex; flex-wrap: wrap; gap: 0.4rem }

/* Each is shaped like a luggage tag, with a hole punched in its round end. */
.tag {
  display: inline-flex;
  flex: auto;
  max-width: 10.5rem;
  align-items: center;
  justify-content: center;
  gap: 0.35rem;
  padding: 0.45rem 0.6rem 0.45rem 1.35rem;
  border-radius: 16px 4px 4px 16px;
  background: radial-gradient(circle at 12px 50%, var(--panel) 3px, transparent 3.75px) #e4d5b7;
  color: var(--night);
  font-size: 0.83rem;
  font-weight: 600;
  cursor: pointer;
  transition: rotate 120ms, background-color 120ms;
}

.tag:hover:enabled { rotate: -1.5deg }
.tag:disabled { opacity: 0.35; cursor: default }
.tag[aria-pressed="true"] { background-color: var(--gold); rotate: -3deg }
.prompt { margin-block: -0.2rem -0.3rem }
strong { color: var(--gold) }
.refused { color: var(--no) }

/* On a small laptop, the first seven tags shrink to stay in one row. */
@media (min-width: 800px) and (max-width: 1335px) {
  .tags { gap: 0.25rem }
  .tag { gap: 0.2rem; padding-inline: 1.1rem 0.25rem; font-size: 0.73rem }
}
