// Turns down clops that land on top of each other, so that they can't add up to a blast.

// Clops are neighbors if they land less than this many milliseconds apart.
const elbow_room = 20

// How loud a clop is, by how many neighbors it has. With any more, it's silent. All the clops in
// any 20 ms are neighbors, so between them they're never louder than the sum of these.
pub const volumes = [1.0, 0.16, 0.03, 0.01]

// When each of the speaker's clops lands, in milliseconds on the audio clock.
pub type Crowd { landings: List<Int> }
  claim @landings.is_sorted()

pub fn Crowd.new() -> Crowd { Crowd { landings: [] } }

// Returns how many neighbors the new clop has. They may land after it, since a press can come just
// before a clop that's already cued.
pub fn Crowd.add(edit self, time: Int) -> Int {
  claim result == (old @landings).count(other => time - 20 < other < time + 20)
  claim is_permutation(@landings, old @landings + [time])

  neighbors = @count_before(time + elbow_room) - @count_before(time - elbow_room + 1)
  @landings.insert(@count_before(time + 1), time)
  neighbors
}

// Forgets a clop that has been called off.
pub fn Crowd.remove(edit self, time: Int) {
  require @landings.has(time)
  claim is_permutation(@landings + [time], old @landings)

  _ = @landings.remove(@count_before(time))
}

fn Crowd.count_before(self, time: Int) -> Int { @landings.partition_point(other => other < time) }
