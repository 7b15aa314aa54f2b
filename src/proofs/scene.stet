// Lemmas about a section's streams.
part of scene

proof fn runs_join(splats: [Rounded], runs: [List<Rounded>]) {
  require every i in 0..runs.size { runs[i] == run_of(splats, i) }
  decreases runs.size
  claim runs.flat_map(run => run) == splats[..min(runs.size * splats_per_stream, splats.size)]

  if runs.size > 0 { runs_join(splats, runs[..runs.size - 1]) }
}

proof fn streams_are_smaller(streams: [List<u8>]) {
  decreases streams.size
  claim every stream in streams { stream.size <= streams.flat_map(prefixed).size }

  if streams.size > 0 { streams_are_smaller(streams[..streams.size - 1]) }
}
