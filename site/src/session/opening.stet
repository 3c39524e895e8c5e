// Opens a log or a sample, in place of all that was open.
import ../recording { Recording }
import ../samples/samples { Sample }
import ./comparing
import ./cursor
import ./excerpts

task open_first_sample { open_sample(:windows) }

pub fn open(take opened: Recording) {
  excerpts.forget_whole_log()
  comparing.end()
  cursor.show(Frozen.of(opened), 0)
}

pub fn open_sample(sample: Sample) { open(Recording(sample.title, sample.events())) }

pub fn compare_with_sample(sample: Sample) {
  comparing.begin(Recording(sample.title, sample.events()))
}

pub fn open_two_systems() {
  open_sample(:note_on_macos)
  compare_with_sample(:note_on_linux)
}
