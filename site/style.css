@import "stet/look";

/* This is the blue of Estonia's flag. */
@palette { color: #0a66c2; gray: warm }

:root {
  --font-heading: Georgia, "Times New Roman", "Liberation Serif", serif;
  --font-size: 14px;
  --good: light-dark(#23733f, #6fcf8f);
  --awkward: light-dark(#b45f06, #f2ac57);
  --bad: light-dark(#b8321f, #ff8f7d);
  --chosen: light-dark(#e9f2fc, #16283b);
  --desk: light-dark(#dcd8cf, #26282c);
}
