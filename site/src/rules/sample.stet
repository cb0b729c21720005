// The book that a first visit opens. Its poems are in the public domain. Its heights, rests and
// marks are made up, and aren't those of the real scores.
import ./book { Beats, Block, Book, Dynamic, Line, LineHeight, Song }

fn sung(text: Str, height: LineHeight, dynamic: Dynamic, rest: Beats = 0) -> Block {
  Block { id: 0, kind: :music(Line { height, dynamic, closing_rest: rest }), text }
}

fn with_signs(text: Str, line: Line) -> Block { Block { id: 0, kind: :music(line), text } }
fn marked(block: Block) -> Block { Block { ..block, forbids_turn: true } }
fn note(text: Str) -> Block { Block { id: 0, kind: :note, text } }
fn verse(rows: [Str]) -> Block { Block { id: 0, kind: :verse(true), text: rows.join("\n") } }

fn beehive() -> Song {
  blocks = [
    note("Altos begin, as quietly as so many people can."),
    sung("Ta lendab lillest lillesse", 40, :p),
    sung("ja lendab mesipuu poole;", 40, :p, rest: 1),
    marked(sung("ja tõuseb kõuepilv ülesse,", 40, :mp)),
    sung("ta lendab mesipuu poole.", 40, :mp),
    sung("Ja langevad teele tuhanded;", 40, :mf),
    sung("veel koju jõuavad tuhanded", 40, :mf),
    marked(sung("ja viivad vaeva ja hoole", 40, :mp)),
    sung("ja lendavad mesipuu poole!", 40, :p, rest: 4),
    sung("Nii hing, oh hing, sa raskel a’al,", 40, :pp),
    sung("kuis õhkad isamaa poole;", 40, :p),
    sung("kas kodu sa, kas võõral maal,", 40, :mp),
    sung("kuis ihkad isamaa poole!", 40, :mf, rest: 1),
    sung("Ja puhugu vastu sull’ surmatuul", 54, :f),
    sung("ja lennaku vastu sull’ surmakuul:", 54, :ff),
    with_signs("sa unustad surma ja hoole", Line { height: 54, dynamic: :f, opens_repeat: true }),
    with_signs("ning tõttad isamaa poole!", Line { height: 54, dynamic: :p, closes_repeat: true }),
  ]

  Song { id: 0, title: "Ta lendab mesipuu poole", credit: "Juhan Liiv", tempo: 72, blocks }
}

fn anthem() -> Song {
  blocks = [
    note("All stand. The first verse is under the music."),
    sung("Mu isamaa, mu õnn ja rõõm,", 38, :f),
    sung("kui kaunis oled sa!", 38, :f, rest: 1),
    sung("Ei leia mina iial teal", 38, :mf),
    sung("see suure, laia ilma peal,", 38, :mf),
    marked(sung("mis mul nii armas oleks ka,", 38, :f)),
    sung("kui sa, mu isamaa!", 38, :ff, rest: 1),
    verse([
      "2. Sa oled mind ju sünnitand ja üles kasvatand;",
      "sind tänan mina alati ja jään sull’ truuiks surmani,",
      "mul kõige armsam oled sa, mu kallis isamaa!",
    ]),
    verse([
      "3. Su üle Jumal valvaku, mu armas isamaa!",
      "Ta olgu sinu kaitseja ja võtku rohkest õnnista,",
      "mis iial ette võtad sa, mu kallis isamaa!",
    ]),
  ]

  Song {
    id: 0,
    title: "Mu isamaa, mu õnn ja rõõm",
    credit: "Johann Voldemar Jannsen",
    tempo: 92,
    blocks,
  }
}

// This one is a little too tall for two pages, so it has something for the editor to mend.
fn until_death() -> Song {
  blocks = [
    with_signs("Sind surmani küll tahan", Line { height: 48, dynamic: :p, opens_repeat: true }),
    sung("ma kalliks pidada,", 48, :p),
    sung("mu õitsev Eesti rada,", 48, :mp),
    sung("mu lehkav isamaa!", 48, :mp),
    sung("Mu Eesti vainud, jõed", 48, :mf),
    sung("ja minu emakeel,", 48, :mp, rest: 1),
    marked(sung("teid kõrgeks kiita tahan", 48, :p)),
    with_signs("ma surmatunnil veel!", Line { height: 48, dynamic: :pp, closes_repeat: true }),
  ]

  Song { id: 0, title: "Sind surmani", credit: "Lydia Koidula", tempo: 84, blocks }
}

fn my_love() -> Song {
  blocks = [
    sung("Mu isamaa on minu arm,", 42, :p),
    sung("kel südant annud ma,", 42, :p),
    sung("sull’ laulan ma, mu ülem õnn,", 42, :mp),
    sung("mu õitsev Eestimaa!", 42, :mf),
    sung("Su valu südames mul keeb,", 42, :mf),
    marked(sung("su õnn ja rõõm mind rõõmsaks teeb,", 42, :mf)),
    sung("mu isamaa, mu isamaa!", 42, :f),
    sung("Mu isamaa on minu arm,", 42, :mp),
    sung("ei teda jäta ma,", 42, :mp),
    sung("ja peaksin sada surma ma", 42, :mf),
    sung("see pärast surema!", 42, :mf),
    sung("Kas laimab võõra kadedus,", 42, :mp),
    marked(sung("sa siiski elad südames,", 42, :mp)),
    sung("mu isamaa, mu isamaa!", 42, :p, rest: 3),
    note("Slower. Watch the conductor, and not the page."),
    sung("Mu isamaa on minu arm,", 42, :pp),
    sung("ja tahan puhata,", 42, :pp),
    sung("su rüppe heidan unele,", 42, :p),
    sung("mu püha Eestimaa!", 42, :mp),
    sung("Su linnud und mull’ laulavad,", 42, :mf),
    marked(sung("mu põrmust lilled õitsetad,", 42, :f)),
    sung("mu isamaa, mu isamaa!", 42, :ff),
  ]

  Song { id: 0, title: "Mu isamaa on minu arm", credit: "Lydia Koidula", tempo: 60, blocks }
}

pub fn sample_book() -> Book {
  Book {
    title: "Laulupeo laulik",
    songs: [beehive(), anthem(), until_death(), my_love()],
  }.with_distinct_ids()
}
