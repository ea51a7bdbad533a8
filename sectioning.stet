// Chooses where to cut a long recipe into sections, as the chunker does for a file's bytes. An edit
// only moves the cuts near it, so the other sections stay as they were, and can be shared.

import splitmix
import ./chunk_table { ChunkTable }
import ./recipe { Recipe, Run, Section }

// A file pays for each section that it shares, and for each run in one that it doesn't. These sizes
// balance the two for a few thousand runs, which is what a picture of 40 MB can have.
const min_runs = 16
const max_runs = 64

// A recipe that's too short for two sections stays as it is.
pub fn in_sections(take recipe: Recipe, chunks: ChunkTable) -> Recipe {
  claim result.runs() == (old recipe).runs()

  runs = recipe.run_list()
  if runs.size < 2 * min_runs { return recipe }

  checksums = rolling_checksums(runs, chunks)
  var divided = Recipe {}, start = 0
  while start < runs.size {
    end = start + first_section_size(checksums[start..])
    divided.sections.push(Section { runs: Frozen.of(copy runs[start..end]) })
    start = end
  }

  divided
}

// It cuts at the lowest checksum in reach. A pattern has so few that a threshold might pass none.
fn first_section_size(checksums: [u64]) -> Size {
  claim min(min_runs, checksums.size) <= result <= min(max_runs, checksums.size)

  if checksums.size < 2 * min_runs { return checksums.size }
  var best = min_runs
  for size in min_runs..=min(max_runs, checksums.size - min_runs) {
    if checksums[size] <= checksums[best] { best = size }
  }

  best
}

// Each is of a run and the seven before it. They leave out the ids, which renumbering changes.
fn rolling_checksums(runs: [Run], chunks: ChunkTable) -> List<u64> {
  var checksums = List<u64>(), checksum: u64 = 0
  for run in runs {
    length = run.repeat?.length else (run.end - run.first)
    key = (u64(length) << 32) | chunks.at(run.first).fingerprint
    checksum = (checksum <<% 8) +% splitmix.mix(key)
    checksums.push(checksum)
  }

  checksums
}
