Laying, 0:00:45: 91 standing
##################################################
#                                                #
#   D                                            #
#                                                #
#                    \\\||||||||||||||||         #
#                   \\                           #
#                |\\\                            #
#    ...............                             #
#                  ..                      \\\   #
#                    ..                   \\     #
#                     .....          ||\\\       #
#                          .....@||||            #
#                                                #
##################################################

Laying, 0:01:15: 181 standing
##################################################
#                                                #
#   D                                            #
#                                                #
#                    \\\||||||||||||||||         #
#                   \\                           #
#    @           |\\\                            #
#    |||||||||||||//                             #
#                  //                      \\\   #
#                    //                   \\     #
#                     //|||          ||\\\       #
#                          ||||||||||            #
#                                                #
##################################################

Toppling, 0.947 s: 108 standing
##################################################
#                                                #
#   D                                            #
#                                                #
#                    *\\||||||||||||||||         #
#                   _*                           #
#                ____                            #
#    _______________                             #
#                  __                      \\\   #
#                    **                   \\     #
#                     **|||          ||\\\       #
#                          ||||||||||            #
#                                                #
##################################################

Toppling, 1.894 s: 0 standing
##################################################
#                                                #
#   D                                            #
#                                                #
#                    ________________***         #
#                   __                           #
#                ____                            #
#    _______________                             #
#                  __                      ***   #
#                    __                   __     #
#                     _____          _____       #
#                          __________            #
#                                                #
##################################################

