// The book's first page, with its title and its contents.
import ../rules/edition { Edition }
import ../rules/lettering { size_to_fit }
import ../rules/wording

const margin = 26.0
const stitch = 8

pub view TitlePage(edition: Edition) {
  paper = edition.book.format.paper
  (width, height) = (F64(paper.width), F64(paper.height))
  contents_top = height * 0.42

  // A long list of contents is set smaller, so that it stays on this page.
  row_height = min(9.0, (height - contents_top - 16.0) / F64(max(edition.chapters.size, 1)))

  <Belt width={paper.width} y={height * 0.14}/>
  <text
    class="title"
    x={width / 2.0}
    y={height * 0.3}
    font-size={size_to_fit(edition.book.title, width - margin, 14.0)}
  >
    {edition.book.title}
  </text>
  for at, chapter in edition.chapters key at {
    name = wording.song_name(chapter.setting.song)
    size = min(4.8, row_height * 0.8)
    <g class="entry" transform="translate(0 {contents_top + F64(at) * row_height})">
      <text x={margin} font-size={size_to_fit(name, width - 2.0 * margin - 12.0, size)}>
        {name}
      </text>
      <text class="number" x={width - margin} font-size={size}>"{chapter.title_page()}"</text>
    </g>
  }
}

// A band of diamonds, like the woven belt of a folk costume.
view Belt(width: Int, y: F64) {
  diamonds = "l4-4l4 4l-4 4l-4-4m8 0".repeat(width / stitch + 1)

  <g transform="translate(0 {y})">
    <rect class="cloth" y="-6" width={width} height="12"/>
    <path class="thread" d="M0 0{diamonds}M0-5H{width}M0 5H{width}"/>
    <path class="knots" d="M4 0H{width}" stroke-dasharray="0 {stitch}"/>
  </g>
}
