// What the server says to each request. It does no input or output of its own.
import crc
import ./image { Image }
import ./pyramid { Pyramid }
import ./wire { Reply, Request }

// The checksum is of the whole scan, so that a reader can check the copy that it has put together.
pub type Page { pyramid: Pyramid, checksum: u32 }

pub fn Page.new(take scan: Image) -> Page {
  checksum = crc.crc32(0, scan.pixels)
  Page { pyramid: Pyramid(scan), checksum }
}

pub type Pages = List<Page> where it.size <= 65_535

pub data Server { pages: Pages }

pub fn Server.handle(self, request: Request) -> Reply {
  :open(number) = request
  page = @pages.get(Int(number) - 1) else return :refused(:no_such_page)
  :opened(u16(@pages.size), page.pyramid.layout, page.checksum)
}
