// A panel of a comic. Its words are HTML, so that they wrap and can be read aloud.

// `crew` and `stranger` are speech bubbles, on the left and the right of the picture.
pub view Panel(
  caption: Str,
  crew: Text? = none,
  stranger: Literal? = none,
  ending: Str = "",
  footnote: Str = "",
  children: view(),
  ...figure,
) {
  <figure class="panel" ...>
    <figcaption class="caption">{caption}</figcaption>
    <div class="picture">
      children()
      if crew is some(line) { <p class="bubble crew">{line}</p> }
      if stranger is some(line) { <p class="bubble stranger">{line}</p> }
    </div>
    if not ending.is_empty() { <p class="ending">{ending}<small>{footnote}</small></p> }
  </figure>
}
