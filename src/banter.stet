// What the people of the market say. None of it is a clue, and none of it depends on the load.
import ./keepers { Keeper }
import ./yams { Yam }

// `greeting` comes before the clue, and `favor` brings the yam after it.
pub data Exchange { greeting: Str, favor: Str }

pub fn exchanges(keeper: Keeper) -> [Exchange; 2] {
  match keeper {
    :esi => [
      Exchange {
        greeting: """
          Auntie Esi has not left her stool by the smoked fish since the last election, and won't
          start now. She peers over the rim of your pan.
          """,
        favor: """
          "And since you're going that way." "You don't know which way I'm going, Auntie." "You're
          going the way this yam is going."
          """,
      },
      Exchange {
        greeting: """
          "You've grown," says Auntie Esi, fanning her herrings. "That's stock, Auntie. What's at
          the bottom of it?"
          """,
        favor: """
          "Take this to my son in Accra. Tell him it's heavy because I'm disappointed." "Messages
          are two cedis extra."
          """,
      },
    ]
    :kojo => [
      Exchange {
        greeting: """
          Kojo the shoeshine looks at your sandals with real grief. "Higher, Kojo." He gets as far
          as the third yam.
          """,
        favor: """
          "A customer paid me in yam. I can't make change for it." "Next time quote him in advance,
          as I'm about to."
          """,
      },
      Exchange {
        greeting: """
          "I only do the lower floors," says Kojo, drumming on his shoeshine box. "That's where
          you learn about people."
          """,
        favor: """
          "For my landlady. I've polished it." "You've polished a yam." "Only the good side."
          """,
      },
    ]
    :yaw => [
      Exchange {
        greeting: """
          Yaw the barber leaves a customer half shaved, and angles two mirrors until one yam fills
          the glass.
          """,
        favor: """
          "Now, a little more on top?" "That isn't how barbering works, Yaw." "I'm expanding."
          """,
      },
      Exchange {
        greeting: """
          "Chin up. Hold still." "I've held still for eleven years, Yaw. Use the mirror." The
          barber uses the mirror.
          """,
        favor: """
          "This is for a man whose ear I owe an apology." "Just the one yam?" "It was just the one
          ear."
          """,
      },
    ]
    :musa => [
      Exchange {
        greeting: """
          Alhaji Musa, among his kola nuts, asks after your mother, your health and the rains in
          Tamale. Only then does his eye start up the stack.
          """,
        favor: """
          "Knowledge is a burden, my daughter." "So I find, Alhaji. About how many kilos?"
          """,
      },
      Exchange {
        greeting: """
          Alhaji Musa grades kola by starting at the bottom of the sack and stopping at the first
          thing that interests him. He does the same for you.
          """,
        favor: """
          "A small thing for my brother." You heft it. "Alhaji, you'd never sell it to me as a
          small thing." He concedes the point.
          """,
      },
    ]
    :vida => [
      Exchange {
        greeting: """
          Sister Vida sews on the upper gallery, and knows all Kumasi by the top of its head. She
          calls down through a mouthful of pins.
          """,
        favor: """
          "Don't move, I'm lowering something." "On what?" "A bridesmaid's sash. She was rude."
          """,
      },
      Exchange {
        greeting: """
          "Azara! I thought it was you, by the posture," calls Sister Vida from the sewing gallery.
          She reads your stack from the top down.
          """,
        favor: """
          "You're a little short on the left. This will even the hem." "It'll go in the middle,
          Sister, where I tell you."
          """,
      },
    ]
    :tetteh => [
      Exchange {
        greeting: """
          Teacher Tetteh retired to a bookstall, but nobody has told his voice. He calls your stack
          to order and takes the register.
          """,
        favor: """
          "Now, if a porter is given one more yam, what does she have?" "A surcharge, Teacher."
          "Full marks."
          """,
      },
      Exchange {
        greeting: """
          "Is that a question, or are you only stretching?" Teacher Tetteh puts down a secondhand
          atlas and counts with his ruler, twice.
          """,
        favor: """
          "And carry the one," he says, producing it. He has waited forty years. You let him have
          the moment.
          """,
      },
    ]
    :serwaa => [
      Exchange {
        greeting: """
          Maame Serwaa sells kente, and can't see one thing above another without judging the
          pattern. She judges yours.
          """,
        favor: """
          "It needs something at the top, to finish it." "It needs to be in Accra, Maame." "It can
          be both."
          """,
      },
      Exchange {
        greeting: """
          "Who wove this?" says Maame Serwaa, over a bolt of Bonwire kente. "The depot boy." "It
          shows." She reads it like a strip of cloth.
          """,
        favor: """
          "For the queen mother's cook. I'd not trust it to anyone else." "That's flattery, Maame."
          "Is it working?" "It's accurate."
          """,
      },
    ]
    :pokua => [
      Exchange {
        greeting: """
          Pokua braids hair, and knows who has been seen next to whom from here to Bantama. Yams
          are no different. She lowers her voice.
          """,
        favor: """
          "You didn't hear it from me, and you didn't get this from me." "It's going in the
          notebook, Pokua. Everything does."
          """,
      },
      Exchange {
        greeting: """
          "I don't like to talk," says Pokua, three braids into somebody's secrets, "but since you
          ask who's keeping company up there."
          """,
        favor: """
          "Take this to my cousin, and see who answers her door." "I deliver, Pokua. I don't
          collect."
          """,
      },
    ]
  }
}

// What a trader says on getting the stray back.
pub table thanks(owner: Yam) -> Str {
  :akosua  => "I'd know it anywhere. It has its father's toe."
  :baffour => "I have already accused three people. I'll need a day to undo it."
  :comfort => "I never doubted you. Ignore the policeman."
  :dede    => "I counted them nine times. I was starting to blame arithmetic."
  :efua    => "I'd have given it to you, you know. Not now, of course."
  :fuseini => "All the way from Techiman, and it tries to see Accra without me."
  :gifty   => "I prayed, and then I heard it was you, and I sat down."
  :hawa    => "Come and work for me. No? Then come and be my accountant."
  :joojo   => "Good. I sold it ten minutes ago."
  :kwame   => "Lost? No, no. I was testing the system."
  :lariba  => "That's my display yam. The others only sell because of it."
  :mansa   => "Thirty years in yams, and that's the first that ever came back."
}
