A roman                           B roman                           C roman
            ++++                  .++++++++++++.                           ++++++++++.
           +++##.                  ##+        .+#+.                     +#++         .++
          ++  +##.                 ##+          .##.                  +##.             ++
         ++    ###                 ##+           ##+                 +#+
        ++      ###                ##+         .+#+                 +##
       .+       .##+               ##+......+++#+.                  ##+
      .+         .##+              ##+......++++++.                 ##+
     .+           +##+             ##+           +##.               ##+
    .#++++++++++++++##.            ##+            .##.              +##
    +               +##.           ##+             ##+               +#+
   +.                ###           ##+            +#+                 +##.              +.
  +.                  ##+          ##+         .+##+                    +#++         +++
.++                   ++++.       .++++++++++++++                          ++++++++++.


D roman                           E roman                           F roman
.+++++++++++++++.                 .+++++++++++++++++                .+++++++++++++++++
 ##+           .+#+.               ##+             +                 ##+             +
 ##+              +#+.             ##+                               ##+
 ##+               .##.            ##+                               ##+
 ##+                +##            ##+                               ##+
 ##+                 ##+           ##+         +                     ##+         ..
 ##+                 ###           ##++++++++++#                     ##++++++++++#+
 ##+                 ##+           ##+         .                     ##+         ..
 ##+                +##            ##+                               ##+
 ##+               .##.            ##+                               ##+
 ##+              +#+.             ##+                               ##+
 ##+           .+#+.               ##+             ..                ##+
.+++++++++++++++.                 .+++++++++++++++++.               .+++.


G roman                           H roman                           I roman
       ++++++++++.                .+++.              ++++           ++++++++++++.
    +#++         +++               ##+                ##+                ##+
  +##.             #+              ##+                ##+                ##+
 +#+                               ##+                ##+                ##+
+##                                ##+                ##+                ##+
##+                                ##+                ##+                ##+
##+                                ##+++++++++++++++++##+                ##+
##+          .++++++##++           ##+                ##+                ##+
+##                +##             ##+                ##+                ##+
 +#+               ##+             ##+                ##+                ##+
  +##.            +##              ##+                ##+                ##+
    +#++        +##+               ##+                ##+                ##+
      .++++++++++.                .+++.              ++++           ++++++++++++.


J roman                           K roman                           L roman
    .++++++++++++                 .+++.            ++.              .+++.
          +##                      ##+          +++                  ##+
          +##                      ##+        +++                    ##+
          +##                      ##+     +++                       ##+
          +##                      ##+  .++.                         ##+
          +##                      ##++++                            ##+
          +##                      ###+                              ##+
          +##                      ##++#+.                           ##+
          +##                      ##+  +##++                        ##+
#+        +##                      ##+    .+##++                     ##+
++        ##+                      ##+       .+##++                  ##+
 ++     .##.                       ##+          ++##++               ##+             ..
   +++++++                        .+++.            +++++.           .+++++++++++++++++.


M roman                           N roman                           O roman
.+++.                    .++.     .++++              .++                   .+++++++++
 ####.                  .###       #+##+              #                 ++#+.       ++#+
 # ###.                .++##       # .###.            #               +##.             +#+
 #  ###               ++ +##       #   +##+           #              +#+                +##
 #   ###             ++  +##       #    .###.         #             +##                  +##
 #    ###           ++   +##       #      +##+        #             ##+                  .##.
 #    .###         ++    +##       #       +##+       #             ##+                   ##+
 #     .###       +.     +##       #        .###.     #             ##+                   ##.
 #      .###    .+.      +##       #          +##+    #             +##                  +#+
 #       .##+  .+        +##       #           +##+.  #              +#+                +#+
 #        .##+.+         +##       #            .###+ #               +##.            .+#+
 #         .+++          +##       #              +##+#                 ++#+.       ++#+
.+.                     .+++.     .+.              .+++                    .+++++++++.


P roman                           Q roman                           R roman
.+++++++++++++.                          .+++++++++                 .+++++++++++++.
 ##+         .+#+.                    ++#+.       ++#+               ##+         .+#+.
 ##+            ##+                 +##.             +#+             ##+           .##+
 ##+             ##+               +#+                +##            ##+            +##
 ##+            .##.              +##                  +##           ##+           .##+
 ##+           .##+               ##+                  .##.          ##+         .+#+.
 ##+       ..+##+                 ##+                   ##+          ##+++++++##++.
 ##++++++++++.                    ##+                   ##.          ##+      +##+
 ##+                              +##                  +#+           ##+       .###+
 ##+                               +#+        .++.    +#+            ##+         .###.
 ##+                                +##.        .##+.+#+             ##+           +###.
 ##+                                  ++#+.       ####               ##+             +##+
.+++.                                    .++++++++++##+             .+++.             .+++.
                                                     +##+++.
                                                        ...
S roman                           T roman                           U roman
    .++++++++                     ++++++++++++++++++++              .++++.              +++.
  +#+       .++                   +        ##+       .               .##                 #
 +#+         ++                            ##+                        ##                 #
 +#.                                       ##+                        ##                 #
 .##+                                      ##+                        ##                 #
   +###++.                                 ##+                        ##                 #
     .+#####+.                             ##+                        ##                 #
          .+###+                           ##+                        ##                 #
              +##                          ##+                        ##.                #
               +#+                         ##+                        +#+               .+
.++            ##                          ##+                         +#+             ++
. +++        +#+                           ##+                          .+#+.        +++
    .+++++++++                            ++++                             ++++++++++.


V roman                           W roman                               X roman
.++++                  ++.        .+++.                           .+.   .++++              ++.
  ##+                  +           .##.            +##.           +.      .###.           ++
  .##+                +.            +##           .+###          .+         +##+        .+.
   .##+              +.              ##+          # .##.         +           .###.     ++
    +##.            +.               +##         +.  +##        ++             +##+  .+.
     +##.          ++                 ##+       ++   .##+      .+               .###++
      ###         ++                  +##.      +     +##      +.                 +##+
       ##+       ++                    ##+     +.     .##+    ++                 ++.###.
       .##+     .+                     .##.   ++       +##    #                ++    +##+
        +##+   .+                       +##  .#         ##+  +.              .++      .+##+
         +##. .#                        .##+ +.         +## .+              ++          +##+
          +##.#.                         +##++           ##+#             .+.             +##+
           +++.                           +++            ++++           .++.               ++++.


Y roman                           Z roman                           A swash
.++++                .++.         .+++++++++++++++++.                                    .+++
  .##+              .+.           ..            +##+                                    .#.##+
    +##.           ++                         .###.                                     +. .##+
     .##+        .+.                         +##+                                      +.   .##+
       +##+     ++                          +##+                                      +.     +##.
         +#+  .+.                          +##.                                      +.       +##.
          +##++                          .##+                                       +.         +##.
           +##                          +##+                          ++           ++           ###
           +##                         +##.                         +#+.          +++++++++++++++##+
           +##                       .###.                          #.           ++              .##+
           +##                      +##+                            #+          ++                .##+
           +##                     +##+            ..                ++.       .+                  +##.
          .+++.                   ++++++++++++++++++.                  +++++++++.                  .+++.


B swash                           D swash                            E swash
   +++++++++++++++++++.              ++++++++++++++++++++++             +++++++++++++++++++++++.
 ++.      ##+        +##+          ++.      ##+           ++#+        ++.      ##+            ..
#+        ##+          +##        #+        ##+              +#+     #+        ##+
#.        ##+          .##.       #.        ##+               +##.   #.        ##+
+#+.      ##+         .##+        +#+.      ##+                +##   +#+.      ##+
  ++      ##+......+++#+.           ++      ##+                 ##+    ++      ##+         +
          ##+.....+++++++                   ##+                 ##+            ##++++++++++#
          ##+          .+#+.                ##+                 ##+            ##+         .
          ##+            +##                ##+                +##             ##+
          ##+            +##                ##+               +##.             ##+
          ##+            ##+                ##+              +#+               ##+
          ##+         .+#+.                 ##+           ++#+                 ##+             +
         ++++++++++++++.                   ++++++++++++++++                   ++++++++++++++++++


F swash                           H swash                            J swash
   +++++++++++++++++++++++.          ++++++++++              .++++      .++++++++++++++++++
 ++.      ##+             .        ++.      ##+               +##     +#+            ##+
#+        ##+                     #+        ##+               +##    ##              ##+
#.        ##+                     #.        ##+               +##    #+              ##+
+#+.      ##+                     +#+.      ##+               +##    +#+             ##+
  ++      ##+         +             ++      ##+               +##      +##           ##+
          ##++++++++++#                     ##+++++++++++++++++##                    ##+
          ##+         +                     ##+               +##                    ##+
          ##+                               ##+               +##                    ##+
          ##+                               ##+               +##         +#        .##
          ##+                               ##+               +##         .#        +#+
          ##+                               ##+               +##          ++.     +#+
         ++++                              ++++              .++++           +++++++


K swash                            L swash                           M swash
   ++++++++++            .++.        .+++++++.                          +++++++++++                     +++.
 ++.      ##+          +++          ++     ##+                        ++.      ++##+                   +##+
#+        ##+       .++.           ++      ##+                       #+        ++.##+                 ++##+
#.        ##+     +++              #+      ##+                       #.        ++ .##+               +. ##+
+#+.      ##+  +++.                .       ##+                       +#+.      ++  +##+             +.  ##+
  ++      ##++++                           ##+                         ++      ++   +##+          .+.   ##+
          ###.                             ##+                                 ++    +##+        .+     ##+
          ##+##+.                          ##+                                 ++     +##+      ++      ##+
          ##+ .+##+.                       ##+                                 ++      +##+    ++       ##+
          ##+    .+##+.                    ##+             #+                  ++       +##.  ++        ##+
          ##+       ++##++                 ##+             +                   ++        +##.++         ##+
          ##+          ++##++              ##+           ++.                   ++         +++.          ##+
         ++++             +++++.          .++++++++++++++.                     ++.                     .+++.


N swash                                     P swash                           R swash
   +++++++++++.              +++++++++.        ++++++++++++++++++++.             ++++++++++++++++++++.
 ++.      +++##+              #      .+++    ++.      ##+         ++#+.        ++.      ##+         ++#+.
#+        ++ +##+             #         #.  #+        ##+           .##+      #+        ##+           +##.
#.        ++  .###.           #         #+  #.        ##+            +##      #.        ##+            ###
+#+.      ++    +##+          #       +++   +#+.      ##+            +##      +#+.      ##+           +##.
  ++      ++     +###.        #      .+.      ++      ##+           +##.        ++      ##+         ++#+.
          ++       +##+       #                       ##+       .++#++                  ##+++++++##++.
          ++        +##+      #                       ##+++++++++..                     ##+     .###+
          ++         .###.    #                       ##+                               ##+       .###.
          ++           +##+   #                       ##+                               ##+         +###.
          ++            +##+  #                       ##+                               ##+           +##+
          ++             .###.#                       ##+                               ##+            .+##+
          ++.              ++++                      ++++                              ++++              .+++.


T swash                           U swash                            V swash
    +++++++++++++++++++.             ++++++++++.              +++.      ++++++++++.                  +++++++++.
 .#+.        ##+       .           ++.      ##+                ++     ++.      .##+                 .+       .+#.
+#+          ##+                  #+        ##+                ++    #+         +##.               .+          .#.
##           ##+                  #.        ##+                ++    #.          +##.             .+            #+
##           ##+                  +#+.      ##+                ++    +#+.         ###             +          .+++
.#+          ##+                    ++      ##+                ++      ++          ##+           +.          ++.
  +##.       ##+                            ##+                ++                  .##+         +.
             ##+                            ##+                ++                   .##+       +.
             ##+                            ##+                +                     +##.     ++
             ##+                            +##               .+                      +##.   ++
             ##+                             +##.            .+                        ###  ++
             ##+                              .+#+.        +++                          ##+.+
            ++++                                 .+++++++++.                            .+++


W swash                                                 X swash                            Y swash
   ++++++++++.                           +++++++++.        +++++++++++              ++.       ++++++++++.                +++++++++.
 ++.      +##             +##            +       .+++    ++.       +##+           .+.       ++.       +##+              ++        +#+
#+         ##+           ++##+          ++          #.  #+          .###.        ++        #+          .+#+           .+.           #+
#.         +##.         .+ +##         .+           #+  #.            +##+     .+.         #.            +##+        ++             ++
+#+.        ###         #   ##+        +.         +++   +#+.           .###.  ++           +#+.            +##.     ++            ++#.
  ++        .##.       +.   +##.      ++         .+.      ++             +##++.              ++             .##+  ++             .++
             +##      .+     ##+      +                                   .###.                               +##++
             .##+     #      +##.    +.                                  ++ +##+                               ###
              +##    +.       ##+   .+                                 .++   .###.                             ###
               ##+  ++        .##.  #                                 ++       +##+                            ###
               +##. +          +## ++                               .+.         .+##+                          ###
                ##++.          .##++                               ++             +##+                         ###
                .+++            +++.                             .++               .+++.                      .+++.
