.roster { --gap: 0.4rem }
.roster button { max-width: 100%; overflow: hidden; border-radius: 1rem }
.roster button::before {
  content: "";
  flex: none;
  width: 0.7em;
  height: 0.7em;
  background: var(--cable);
  border-radius: 50%;
}
.roster button[aria-pressed="true"] { background: var(--cable); color: var(--night) }
.roster button[aria-pressed="true"]::before { background: var(--night) }

article { border-top: 5px solid var(--cable); overflow-wrap: anywhere }
h3 { color: var(--cable); font: italic 700 1.6rem var(--font-heading) }
ol, ul { margin: 0; padding: 0; list-style: none }

.bandmates {
  display: grid;
  grid-template-columns: repeat(auto-fill, minmax(14rem, 1fr));
  gap: 0.75rem 1.5rem;
}
.bandmates li { margin: 0 }
.bandmates button { color: inherit; font-weight: 700; text-align: start; white-space: normal }
.bandmates small { display: block }
.bandmates li::before {
  content: "";
  display: block;
  width: max(var(--share), 5px);
  height: 5px;
  margin-bottom: 0.25rem;
  background: var(--cable);
  border-radius: 3px;
}
