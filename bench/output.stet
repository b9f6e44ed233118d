// Stands for the file that a batch is written to, and keeps only a hash and a count of its bytes.
import slices { Pool, Stream }
import xxh

const buffer_size = 64 << 10

pub type Output { waiting: List<u8> = [], pub readonly hash: u64 = 0, pub readonly size: Int = 0 }

pub fn Output.new() -> Output { Output {} }

pub fn Output.write_word(edit self, word: [u8]) { @waiting.extend(word) }

pub inline fn Output.write_stream(edit self, pool: Pool, stream: Stream) {
  for chunk in pool.chunks(stream) {
    @waiting.extend(chunk)
    if @waiting.size >= buffer_size { @drain() }
  }
}

// Call this at the end of a batch, to take in the bytes that are still waiting.
pub fn Output.drain(edit self) {
  @hash = xxh.xxh64(@waiting, @hash)
  @size += @waiting.size
  @waiting.clear()
}
