// All that a crawl learns from one answer. It needs a document's bytes only to save them.
import ./address { Link }
import ./library { Reading }
import ./lookout { Sight }
import ./visitor { Answer }

pub data Finding {
  answer: Answer,
  size: Size,  // Of a document's body.
  sight: Sight,
  reading: Reading,
  links: List<Link>,
}
