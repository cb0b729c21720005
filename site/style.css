@import "stet/look";

/* This is the blue of Estonia's flag. */
@palette { color: #0a66c2; gray: warm }

:root {
  --font-heading: Georgia, "Times New Roman", "Liberation Serif", serif;
  --font-size: 14px;
  --desk: light-dark(#dcd8cf, #26282c);
}
