import icons { Icon }
import ./help { HelpDialog }

pub view Masthead() {
  var is_helping = false

  <header class="masthead">
    <h1>"Luckily We Packed That"</h1>
    <button class="ghost" on.click={@is_helping = true}>
      <Icon name={icons.book_open}/>"How to play"
    </button>
  </header>
  if @is_helping { <HelpDialog on.close={@is_helping = false}/> }
}
