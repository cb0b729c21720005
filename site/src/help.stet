// Explains how the builder decides.
import widgets/dialog
import widgets/shortcuts
import ./rules/rustle { tolerable_rustle, turn_ms }

pub view Help<T: Copy + Equal + Owned>(commands: [shortcuts.Command<T>], on.close) {
  <dialog.Dialog class="help" aria-label="How it works" on.close={on.close()}>
    <h2>"How it works"</h2>
    <p>
      "When thousands of singers turn a page together, the audience hears it. Enter each line's height and how it ends, and Tacet chooses the page breaks. The notes that it draws are only placeholders."
    </p>
    <dl class="terms">
      <dt>"A turn"</dt>
      <dd>
        "is going from a right page to the next left one. It takes a choir {turn_ms / 1000} seconds."
      </dd>
      <dt>"Rustle"</dt>
      <dd>
        "is how much of a turn is heard over the music. It's 100% in very soft singing, less in louder singing, and nothing in a rest that's long enough. Over {tolerable_rustle}% is awkward."
      </dd>
      <dt>"A verse"</dt>
      <dd>
        "that's sung to the music above keeps its song going, so a turn before it is judged by how the nearest line above ends."
      </dd>
      <dt>"A no-turn mark"</dt>
      <dd>
        "forbids a turn from the end of its line to the next thing that's sung, and after any notes just below it. On a line that closes a repeat, or has a D.C. or D.S., it forbids turning back too, and on a line that a jump leaves, it forbids that jump to turn. If there's no way to keep every mark, the song is flagged as impossible to fit."
      </dd>
      <dt>"A new page"</dt>
      <dd>
        "starts at any line, lyrics or note that you tick for it, on whichever side suits the turns. It has a small blue page in its margin. A tick that would cause a forbidden turn gives way, with a warning, and works again as soon as it can."
      </dd>
      <dt>"A repeat"</dt>
      <dd>
        "is best on facing pages, as are a D.C., a D.S. and lyrics that need their music. Any that need a turn back are listed with their pages, and judged by how the line that they leave ends."
      </dd>
      <dt>"A jump"</dt>
      <dd>
        "goes ahead to a second ending or to the coda, and is listed and judged in the same way. A first ending is passed over once its repeat has been sung. To Coda and Fine are obeyed after a D.C. or D.S. below them. You're warned of any that's never obeyed, and of lines that are never sung."
      </dd>
    </dl>
    <shortcuts.Sheet commands={commands}/>
    <footer><button class="primary" on.click={on.close()}>"Close"</button></footer>
  </dialog.Dialog>
}
