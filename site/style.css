@import "stet/look";

@palette { color: #2f4bc7; gray: warm; buttons: ink }

:root {
  --spacing: 3.5px;
  --font-size: 0.84rem;
  --radius: 6px;
  --paper: light-dark(#fffefb, #201e1b);
  --desk: light-dark(#efece5, #121110);
}

/* Each kind of trouble has one color, wherever it's shown. */
.collapse { --tone: light-dark(#c62f45, #ff7d8c) }
.misfit { --tone: light-dark(#ad2a9c, #f08ee2) }
.long_lines { --tone: light-dark(#a85f00, #f2ae49) }
.short_lines { --tone: light-dark(#7a45c2, #bd9bf5) }
.held { --tone: light-dark(#16787a, #5cc8c4) }

/* The panels at the sides are columns of titled sections. */
.panel { position: relative; height: 100%; overflow-y: auto }
.panel > section { display: grid; row-gap: 0.4rem; padding: 1rem }
.panel > section + section { border-top: 1px solid var(--border) }
.panel h2 { margin: 0 0 0.2rem; font-size: 0.84rem; font-weight: 650; letter-spacing: 0 }
.panel > section > small { font-size: 0.73rem; line-height: 1.4; color: var(--muted-foreground) }

/* A tab with a sentence and some buttons over what it holds. */
.handout { display: grid; grid-template-columns: minmax(0, 1fr); gap: 0.75rem; padding: 1rem }
.handout > header { display: flex; flex-wrap: wrap; align-items: center; gap: 0.5rem }
.handout > header p { flex: 1 1 16rem; margin: 0; color: var(--muted-foreground) }
