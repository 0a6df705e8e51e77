@import "stet/look";
@import "./styles/art.css";

@palette { color: #c93d28; gray: warm }

:root {
  --ink: #2a1e30;
  --font-heading: "Avenir Next Condensed", "Arial Narrow", "Liberation Sans Narrow",
    "Roboto Condensed", sans-serif-condensed, sans-serif;
}
