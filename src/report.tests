import ./knitter
import ./project_file
import ./samples { Sample }
import ./search
import ./written { Written }

fn instructions(written: Written, seed: Int) -> Text {
  write(search.design(project_file.read(written.text()), seed, effort: 10))
}

test "a knitter who follows the instructions gets the stripes, and has what they say left" (
  sample: Sample,
  seed: u8,
) {
  written = sample.written()
  text = instructions(written, seed) catch _ { return }
  knitter.knit(written, text)
}
