// A file that's ready to send, as a radio holds it.
import ./block { Block }
import ./code { Run }
import ./survey { Survey }
import ./wire { CrewId, Parity, UploadKey }

pub type Transfer { pub readonly key: UploadKey, blocks: List<Block> }

pub fn Transfer.new(crew: CrewId, file: Survey) -> Transfer {
  Transfer.of_packed(crew, file.pack())
}

pub fn Transfer.of_packed(crew: CrewId, packed: [u8]) -> Transfer {
  blocks = packed.chunks(block.payload_size).map(payload => Block.seal(payload))
  key = UploadKey { crew, digest: survey.digest(packed), block_count: u16(blocks.size) }
  Transfer { key, blocks }
}

// Returns none if the file has no such block.
pub fn Transfer.parity(self, number: u16, run: Run) -> Parity? {
  Parity { block: number, slices: (try @blocks.get(number)).slices(run) }
}
