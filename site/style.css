@import "stet/look";
@import "./styles/frame.css";
@import "./styles/sheet.css";
@import "./styles/outlook.css";
@import "./styles/forms.css";
@import "./styles/small_and_print.css";

@palette { color: #0b6b5d; gray: warm }

:root {
  --font-size: 15px;
  --font-heading: "Iowan Old Style", Charter, Georgia, "Liberation Serif", serif;

  --paper: light-dark(#f7f3ea, #171613);
  --surface: light-dark(#fffefb, #201f1b);
  --rule: light-dark(#e7e0d0, #38362f);
  --forest: #0b3f38;
  --gold: #f2b736;
  --gold-tint: light-dark(#fdf0c8, #463813);
  --red: light-dark(#b3261e, #ff9d94);
  --red-tint: light-dark(#fde6e2, #4a1f1b);
  --green: light-dark(#13806f, #4fc0ac);

  --primary-school: light-dark(#fde3cc, #553619);
  --o-level: light-dark(#d4eee5, #17453c);
  --a-level: light-dark(#dfe1f8, #33366b);
}
