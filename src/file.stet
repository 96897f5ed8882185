// The file that holds a commentary. It has the paragraphs alone, since the score follows from them.
import io
import json { Json }
import ./commentary { Commentary, Pair, Paragraph, Past }

data Saved { paragraphs: List<SavedParagraph> }

Saved is Json { is_saved = true }

// The file has a paragraph's first pair apart from the rest, and leaves out whichever it lacks.
data SavedParagraph {
  text: Text,
  written_for: Pair? = none,
  reworded_for: List<Pair>? = none,
  past: Frozen<Past>? = none,
}

fn SavedParagraph.new(paragraph: Paragraph) -> SavedParagraph {
  pairs = paragraph.written_for
  SavedParagraph {
    text: paragraph.text,
    written_for: pairs.first(),
    reworded_for: if pairs.size > 1 { copy pairs[1..] } else { none },
    past: paragraph.past,
  }
}

fn SavedParagraph.restored(take self) -> Paragraph {
  SavedParagraph { text, written_for, reworded_for, past } = take self
  var pairs: List<Pair> = reworded_for else []
  if written_for is some(first) { pairs.insert(0, first) }
  Paragraph { text, written_for: pairs, past }
}

fn decode(contents: [u8]) -> List<Paragraph> {
  var paragraphs = List<Paragraph>()
  if contents.is_empty() { return paragraphs }
  saved = json.decode_saved<Saved>(contents)
  for paragraph in take saved.paragraphs { paragraphs.push(paragraph.restored()) }
  paragraphs
}

fn encode(paragraphs: [Paragraph]) -> List<u8> {
  saved = Saved { paragraphs: paragraphs.map(paragraph => SavedParagraph(paragraph)) }
  concat([json.encode(saved), "\n"])
}

// Another program has written the file since this one read it.
pub data Changed {}

Changed is Shown {
  fn text(self) -> LogLine { "another program has changed the file" }
}

// `ours` is what the file may hold if nobody else has written it. After a save that failed, that's
// either the old contents or the new.
pub type File { path: Path, ours: List<Frozen<List<u8>>> }

// A missing file is an empty commentary.
pub fn open(path: Path) -> (File, Commentary) {
  contents = io.read(path) catch io.Error { reason: :missing, .. } {
    return (File { path, ours: [] }, Commentary.new([]))
  }

  paragraphs = decode(contents)
  (File { path, ours: [Frozen.of(contents)] }, Commentary.new(paragraphs))
}

pub fn File.exists(self) -> Bool { not @ours.is_empty() }

// Whether the file is sure to hold what was last read or saved. One that can't be read isn't.
pub fn File.is_intact(self) -> Bool {
  [known] = @ours else return false

  // Reading a pipe that has taken the file's place would wait forever.
  (io.stat(@path)?.kind == :file and io.read(@path, max_bytes: known.size) == known.value) catch _ {
    false
  }
}

// Unless it `overwrites`, this fails and leaves the file alone if someone else has changed it.
pub fn File.save(edit self, written: Commentary, overwrites: Bool = false) {
  encoded = encode(written.paragraphs)
  io.update(@path, wait: 1s, found => {
    if found is some(bytes) {
      if not overwrites and not @ours.any(known => known.value == bytes) { fail Changed {} }
      @ours = [Frozen.of(copy bytes)]
    }

    @ours.push(Frozen.of(encoded))
    encoded
  })

  @ours = [Frozen.of(encoded)]
}
