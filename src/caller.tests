// The caller's side of the protocol, for tests. It shares no code with src/wire.stet.
import crc

pub fn with_checksum(body: [u8]) -> List<u8> { concat([body, crc.crc32(0, body).be_bytes()]) }

pub fn open(page: u16) -> List<u8> {
  with_checksum(concat([[0x01], page.be_bytes(), [u8(0); 41]]))
}

pub fn refused(code: u8) -> List<u8> { with_checksum([0x83, code]) }
