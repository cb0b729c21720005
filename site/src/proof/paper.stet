// Draws one page of the proof, to scale. One unit of the drawing is a millimeter.
import ../rules/book { Block, Paper, Song }
import ../rules/edition { Chapter, Edition }
import ../rules/endings { Brackets, brackets_over }
import ../rules/findings { Place }
import ../rules/galley { Page }
import ../rules/lettering { size_to_fit }
import ../rules/measure { Style, side_margin, top_margin, width_on }
import ../rules/spacing { frames_on }
import ../rules/wording
import ./music { Music }
import ./pencil
import ./title_page { TitlePage }

// `chosen` is the id of a block to highlight, and `on.choose` hears of a click on any block.
pub view PaperPage(edition: Edition, number: Size, chosen: Int? = none, on.choose: Place) {
  paper = edition.book.format.paper

  <svg
    class="paper"
    data-page={number}
    viewBox="0 0 {paper.width} {paper.height}"
    role="img"
    aria-label="Page {number}"
  >
    if number == 1 {
      <TitlePage edition={edition}/>
    } else if edition.sheet(number) is some(sheet) {
      <SongPage
        chapter={edition.chapters[sheet.chapter]}
        page={sheet.page}
        chosen={chosen}
        on.choose={on.choose(value)}
      />
      if edition.turn_after(number) is some(turn) { <pencil.Corner turn={turn} paper={paper}/> }
      <text class="folio" x={paper.width / 2} y={paper.height - 8}>"{number}"</text>
    }
  </svg>
}

view SongPage(chapter: Chapter, page: Page, chosen: Int?, on.choose: Place) {
  setting = chapter.setting
  paper = setting.format.paper

  if setting.is_impossible() { <pencil.Flag paper={paper}/> }
  if page.from == page.to {
    <text class="blank" x={paper.width / 2} y={paper.height / 2}>
      "This page is blank to help the page turns."
    </text>
  }
  for place, frame in frames_on(setting, page) key place {
    at = frame.at
    block = setting.song.blocks[at]
    if at == 0 { <Heading song={setting.song} paper={paper}/> }
    <g
      class="block"
      role="presentation"
      data-block={wording.block_name(setting.song.blocks, at)}
      transform="translate({side_margin} {frame.top})"
      class.chosen={block.id == chosen}
      on.click={on.choose(Place { song_id: setting.song.id, block_id: block.id })}
    >
      <rect
        class="outline"
        x="-10"
        y="-1"
        width={width_on(paper) + 13}
        height={frame.height + 2}
        rx="2"
      />
      <Contents
        block={block}
        brackets={brackets_over(chapter.endings, at)}
        height={frame.height}
        paper={paper}
      />
      <pencil.Margins chapter={chapter} at={at}/>
    </g>
  }
}

view Heading(song: Song, paper: Paper) {
  width = F64(width_on(paper))
  title = wording.song_name(song)

  <g class="heading" transform="translate({side_margin} {top_margin})">
    <text class="title" x={width / 2.0} y="7" font-size={size_to_fit(title, width, 8.5)}>
      {title}
    </text>
    <text y="16" font-size="3.8">"♩ = {song.tempo}"</text>
    <text class="credit" x={width} y="16" font-size={size_to_fit(song.credit, width - 24.0, 3.8)}>
      {song.credit}
    </text>
  </g>
}

view Contents(block: Block, brackets: Brackets, height: Size, paper: Paper) {
  match block.kind {
    :music(line) => <Music
      line={line}
      brackets={brackets}
      text={block.text}
      width={F64(width_on(paper))}
      seed={block.id}
    />
    :verse(_) => <Rows text={block.text} style={:verse} paper={paper}/>
    :note => {
      <rect class="note-box" width={width_on(paper)} height={height} rx="1"/>
      <Rows text={block.text} style={:note} paper={paper}/>
    }
  }
}

view Rows(text: Str, style: Style, paper: Paper) {
  <g class="rows {style.name}" font-size={F64(style.font_tenths) / 10.0}>
    for at, row in style.rows(text, paper) key at {
      <text x={style.indent} y={F64(style.padding + (at + 1) * style.row_height) - 1.4}>{row}</text>
    }
  </g>
}
