@import "stet/look";

/* This is the blue of Estonia's flag. */
@palette { color: #0a66c2; gray: warm }

:root {
  --font-heading: Georgia, "Times New Roman", "Liberation Serif", serif;
  --font-size: 14px;
  --good: light-dark(#1c6334, #6fcf8f);
  --awkward: light-dark(#964b00, #f2ac57);
  --bad: light-dark(#b8321f, #ff8f7d);
  --chosen: light-dark(#e9f2fc, #16283b);
  --desk: light-dark(#dcd8cf, #26282c);
}

/* A press that drops a number brings up a notice, which mustn't take the click away. It makes the
   page taller, and a scrollbar would move the controls. It may also come up under the pointer. */
html { scrollbar-width: none; }
body:active #notices:not(:active) { pointer-events: none; }

b[data-verdict] { color: var(--good); }
b[data-verdict="awkward"] { color: var(--awkward); }
b[data-verdict="forbidden"] { color: var(--bad); }

/* The proof is printed on the paper that it was laid out for. */
@page a4 { size: 210mm 297mm; margin: 0; }
@page letter { size: 216mm 279mm; margin: 0; }
@page b5 { size: 176mm 250mm; margin: 0; }
@page a5 { size: 148mm 210mm; margin: 0; }
