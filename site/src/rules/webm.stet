// Wraps encoded frames as a WebM file. That's a tree of elements, each of which is an id, a size
// and a body.
import ./timeline { frames_per_second }

pub table Codec | web_name: Str   | track_name: Str {
  vp9           | "vp09.00.40.08" | "V_VP9"
  vp8           | "vp8"           | "V_VP8"
}

pub data Packet { bytes: List<u8>, is_key: Bool }
pub data Video { codec: Codec, width: Int, height: Int, packets: List<Packet> }

table Tag          | id: u32 {
  header           | 0x1a45dfa3
  doc_type         | 0x4282
  doc_type_version | 0x4287
  doc_type_reader  | 0x4285
  segment          | 0x18538067
  info             | 0x1549a966
  time_scale       | 0x2ad7b1
  duration         | 0x4489
  muxing_app       | 0x4d80
  writing_app      | 0x5741
  tracks           | 0x1654ae6b
  track            | 0xae
  track_number     | 0xd7
  track_uid        | 0x73c5
  track_type       | 0x83
  frame_duration   | 0x23e383
  codec            | 0x86
  picture          | 0xe0
  width            | 0xb0
  height           | 0xba
  cues             | 0x1c53bb6b
  cue              | 0xbb
  cue_time         | 0xb3
  cue_position     | 0xb7
  cue_track        | 0xf7
  cue_cluster      | 0xf1
  cluster          | 0x1f43b675
  cluster_time     | 0xe7
  block            | 0xa3
}

// A key frame and the frames that depend on it.
data Cluster { first_frame: Int, bytes: List<u8> }

pub fn write(video: Video) -> List<u8> {
  head = concat([info(video), tracks(video)])
  all = clusters(video.packets)

  // Numbers have a fixed width, so the index's size doesn't depend on the offsets in it.
  var body = concat([head, cues(all, head.size + cues(all, 0).size)])
  for cluster in all { body.extend(cluster.bytes) }
  concat([header(), element(:segment, body)])
}

fn header() -> List<u8> {
  element(:header, concat([
    element(:doc_type, "webm"), number(:doc_type_version, 2), number(:doc_type_reader, 2),
  ]))
}

fn info(video: Video) -> List<u8> {
  var duration = List<u8>()
  duration.put_be64(F64(milliseconds(video.packets.size)).bits())
  element(:info, concat([
    number(:time_scale, 1_000_000),
    element(:duration, duration),
    element(:muxing_app, "Animated Trek Map"),
    element(:writing_app, "Animated Trek Map"),
  ]))
}

fn tracks(video: Video) -> List<u8> {
  element(:tracks, element(:track, concat([
    number(:track_number, 1),
    number(:track_uid, 1),
    number(:track_type, 1),
    number(:frame_duration, 1_000_000_000 / frames_per_second),
    element(:codec, video.codec.track_name),
    element(:picture, concat([number(:width, video.width), number(:height, video.height)])),
  ])))
}

fn clusters(packets: [Packet]) -> List<Cluster> {
  var all = List<Cluster>(), first = 0
  while first < packets.size {
    var body = number(:cluster_time, milliseconds(first)), frame = first
    while frame < packets.size and (frame == first or not packets[frame].is_key) {
      body.extend(block(packets[frame], milliseconds(frame) - milliseconds(first)))
      frame += 1
    }

    all.push(Cluster { first_frame: first, bytes: element(:cluster, body) })
    first = frame
  }

  all
}

fn block(packet: Packet, delay: Int) -> List<u8> {
  require delay < 1 << 15

  track_one: u8 = 0x81
  var body: List<u8> = [track_one]
  body.put_be16(u16(delay))
  body.push(if packet.is_key { 0x80 } else { 0 })
  body.extend(packet.bytes)
  element(:block, body)
}

// The index by which a player seeks.
fn cues(all: [Cluster], first_offset: Int) -> List<u8> {
  var body = List<u8>(), offset = first_offset
  for cluster in all {
    position = element(:cue_position, concat([number(:cue_track, 1), number(:cue_cluster, offset)]))
    body.extend(element(:cue, concat([
      number(:cue_time, milliseconds(cluster.first_frame)),
      position,
    ])))
    offset += cluster.bytes.size
  }

  element(:cues, body)
}

fn milliseconds(frame: Int) -> Int { (frame * 1000 + frames_per_second / 2) / frames_per_second }

fn number(tag: Tag, value: Int) -> List<u8> {
  var body = List<u8>()
  body.put_be32(u32(value))
  element(tag, body)
}

// An id has no leading zeros. The size's first byte says that it's eight bytes long.
fn element(tag: Tag, body: [u8]) -> List<u8> {
  var bytes = List<u8>()
  bytes.put_be32(tag.id)
  while bytes[0] == 0 { _ = bytes.remove(0) }
  bytes.put_be64((1 << 56) | u64(body.size))
  bytes.extend(body)
  bytes
}
