@import "stet/look";

@palette { color: #2f4bc7; gray: warm; buttons: ink }

:root {
  --spacing: 3.5px;
  --font-size: 0.84rem;
  --radius: 6px;
  --paper: light-dark(#fffefb, #201e1b);
  --desk: light-dark(#efece5, #121110);
}
