/* A table of 768 pixels or less turns into cards. At 1440, this padding leaves it more, even beside a scroll bar. */
.findings { display: grid; grid-template-columns: minmax(0, 1fr); gap: 0.6rem; max-width: 62rem; margin-inline: auto; padding: 1rem 0.75rem 2rem; overflow-wrap: anywhere; }
.stats { display: grid; grid-template-columns: repeat(auto-fit, minmax(7.5rem, 1fr)); gap: 0.75rem; }
header { display: flex; flex-wrap: wrap; align-items: center; justify-content: space-between; gap: 0.25rem 1rem; margin-top: 0.6rem; }
h2 { margin: 0; font-size: 1.1rem; }
p { margin: 0; }
.all-well { color: var(--good); }
