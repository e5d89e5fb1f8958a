@BEL Belmarra
@KOR Korvath
@ORS Orsenne
@SKA Skarholm
@TAM Tamarind Isles

# Convention on the Fisheries of the Halcyon Sea

The Parties, [alarmed by {*TAM +ORS -KOR} | noting {+BEL +KOR +ORS +SKA +TAM}] the decline of the silver hake, [and recognizing the ancestral rights of island communities {+BEL +KOR +ORS -SKA +TAM}], have agreed as follows.

## Article 1. Scope

This Convention applies to silver hake, [lantern squid {+BEL -KOR +ORS +SKA +TAM}], blue ling and king prawn ([other than farmed prawn {-BEL -KOR -ORS -SKA -TAM}]) throughout the Halcyon Sea.

## Article 2. Catch limits

1. Each Party [shall {+BEL -KOR +ORS -SKA +TAM} | should {+KOR -ORS +SKA -TAM}] keep its catch within the limit set by the Commission.

2. [Where the science is uncertain {+BEL +KOR +ORS +TAM}], the Commission shall err on the side of the fish.

3. The Commission shall review each year the limit in <paragraph 1> and the ban in <Article 3, subparagraph (b)>.

## Article 3. Prohibited practices

No Party shall permit:

(a) drift nets longer than [two {*ORS -SKA +TAM} | three {+BEL +KOR +ORS +SKA +TAM}] kilometres;

(b) [bottom trawling on the Widow Bank [from March to June {+BEL +KOR +ORS +SKA +TAM} | at any time {-SKA *TAM}][, or within [twelve {+BEL -TAM} | fifty {-BEL +ORS +TAM}] miles of a coral reef {+BEL -KOR +ORS -SKA +TAM}] {+BEL -KOR +ORS +SKA +TAM}];

(c) the transfer of a catch at sea[, except under the eye of an observer {+BEL +KOR -ORS +SKA +TAM}].

## Article 4. Inspection

An inspector of any Party may board a fishing vessel [without notice {-KOR +ORS -SKA +TAM} | with the consent of its flag State {+KOR -ORS +SKA}].

The inspector shall report any breach of <Article 3, subparagraphs (a) and (c)>.

[## Article 5. Recovery Fund
Distant-water fleets shall pay [two {+BEL +ORS +SKA -TAM} | five {-BEL *ORS +TAM}] per cent of the value of their catch into a fund for the recovery of the stock. {+BEL -KOR +ORS +TAM}]
