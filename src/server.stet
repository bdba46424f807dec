// What the server says to each request. It does no input or output of its own.
import addr { Endpoint }
import crc
import net { Peer }
import ./image { Image }
import ./pyramid { Pyramid }
import ./ticket { Issuer }
import ./wire { Reply, Request }

// The checksum is of the whole scan, so that a reader can check the copy that it has put together.
pub type Page { pyramid: Pyramid, checksum: u32 }

pub fn Page.new(take scan: Image) -> Page {
  checksum = crc.crc32(0, scan.pixels)
  Page { pyramid: Pyramid(scan), checksum }
}

pub type Pages = List<Page> where it.size <= 65_535

pub data Server { pages: Pages, issuer: Issuer }

pub fn Server.handle(self, sender: Peer, request: Request, now: MonotonicTime) -> Reply {
  :open(number) = request
  page = @pages.get(Int(number) - 1) else return :refused(:no_such_page)
  ticket = @issuer.issue(number, endpoint_of(sender), now)
  :opened(ticket, u16(@pages.size), page.pyramid.layout, page.checksum)
}

fn endpoint_of(peer: Peer) -> Endpoint {
  peer.endpoint() else panic("only a sender on a Unix socket has no address")
}
