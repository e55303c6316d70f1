# A forum of 400 topics on 16 boards, with ten posts to a page, in which each post has a link to the
# page that it's on.
import dataclasses

from .forums import BOARDS, PER_BOARD, Forum, prose, without_code
from .sites import Response


@dataclasses.dataclass
class Style:
    """How the forum's software writes its links. N counts a topic's posts, and P all the forum's."""

    board: object  # Gives an address from the board's number.
    page: object  # From the topic's number and the page's.
    post: object  # From the topic's number, N and P.
    last_post: object = None  # From the topic's number and N, if boards have such links.
    post_label: str = "Reply {n}"
    has_page_numbers: bool = False  # Otherwise a page only links to the next.


class LongTopics(Forum):
    """`pages` has each page's text and links, and `shown` the page that each address shows."""

    def lay_out(self, style, lengths):
        """`lengths` has how many posts each topic has."""
        boards = [(style.board(b), prose(("board", b), 2)) for b in range(BOARDS)]
        self.pages = {"/": ("", boards), **{address: ("", []) for address, _ in boards}}
        self.shown, self.topic_pages, serial = {}, [], 0
        for topic, length in enumerate(lengths):
            addresses = [style.page(topic, page) for page in range((length + 9) // 10)]
            self.topic_pages.append(addresses)
            listing = self.pages[style.board(topic // PER_BOARD)][1]
            listing.append((addresses[0], prose(topic, 5)))
            if style.last_post:
                last_post = style.last_post(topic, length - 1)
                listing.append((last_post, "Last post"))
                self.shown[last_post] = addresses[-1]

            numbers = [(address, page + 1) for page, address in enumerate(addresses)]
            for page, address in enumerate(addresses):
                posts = range(page * 10, min(page * 10 + 10, length))
                links = [(style.post(topic, n, serial + n), style.post_label.format(n=n)) for n in posts]
                self.shown.update((href, address) for href, _ in links)
                following = [(href, "Next") for href in addresses[page + 1 : page + 2]]
                links += numbers if style.has_page_numbers else following
                text = "".join(f"<p>{prose((topic, n), 40)}" for n in posts)
                self.pages[address] = (f"<h1>{prose(topic, 5)}</h1>{text}", links)
            serial += length
        self.shown.update((address, address) for address in self.pages)

    def page_named_by(self, address):
        return self.shown.get(without_code(address).removeprefix(self.origin))

    def page(self, address):
        if (page := self.page_named_by(address)) is None:
            return Response(b"", 404)
        text, links = self.pages[page]
        return Response((text + self.links(links)).encode())

    def check_all_saved(self, run):
        assert run.saved_pages() == self.pages.keys(), (self.folder, len(run.saved_pages()))
        run.check_aliases()
