// A songbook builder that puts page turns where the audience won't hear them.
import ./proof/open_book { OpenBook }

view Page() {
  <main><OpenBook/></main>
}
