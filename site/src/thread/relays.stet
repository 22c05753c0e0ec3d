// Someone who quotes a writer's email, and cuts what raised a doubt in it, knows no more than we
// do. Such a copy only relays the doubtful quotation, so it can't settle whose that is.
import ./groups { Groups }
import ./layers { Corpus, Fragment }

// Whether the layer `witness` is in another email's copy of the message that has the quotation.
pub fn is_relayed(corpus: Corpus, groups: Groups, witness: Int, quotation: Fragment) -> Bool {
  writer = corpus.layer_of_word(quotation.causes[0].under)
  is_relayed_by_name(corpus, witness, quotation)
    or (corpus.layers[witness].email != corpus.layers[writer].email
      and groups.is_inside(corpus, witness, writer))
}

// Rivals are settled before any copies have been matched. So for a quotation that has rivals, it's
// enough that the writer's name is as many layers above the witness as she is above the quotation.
pub fn is_relayed_by_name(corpus: Corpus, witness: Int, quotation: Fragment) -> Bool {
  cause = quotation.causes.first_where(each => each.doubt == :rivals) else return false
  writer = corpus.layers[corpus.layer_of_word(cause.under)]
  depth = corpus.layers[witness].depth - (corpus.layers[quotation.layer].depth - writer.depth)
  depth > 0
    and corpus.layers[witness].email != writer.email
    and corpus.layers[corpus.voices_of(witness)[depth]].credit is some(quoter)
    and writer.credit is some(credit)
    and quoter.person.could_be(credit.person)
}
