// The recording that's open, and where the person is in it.
import ./recording { Recording }
import ./roll/viewport { Viewport }
import ./samples/samples { Sample }

pub var recording = Frozen.of(Recording(Sample.windows.title, Sample.windows.events()))
pub var viewport = Viewport.near(@recording.findings[0].time, @recording.roll.end)

pub fn open(take opened: Recording) {
  @recording = Frozen.of(opened)
  @viewport = Viewport.near(@recording.findings.first()?.time else 0, @recording.roll.end)
}

pub fn open_sample(sample: Sample) { open(Recording(sample.title, sample.events())) }
