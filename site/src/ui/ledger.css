/* The buttons have a box of their own. Put straight in a cell, they overlap on a narrow screen,
   where the table pulls in their margins. */
.changes { display: inline-flex; gap: 0.5rem; vertical-align: middle }
.changes button { position: relative; flex: none }

/* A press on a rounded corner counts too. */
.changes button::before { content: ""; position: absolute; inset: -1px }
