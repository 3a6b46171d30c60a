// Solutions that beat par. They're kept with the tests, so that the page can't give them away.
import ./levels { Level }

pub fn better_solution(level: Level) -> Str? {
  match level {
    :heart => """
      chair L3@4,10 M0@4,2 M2@4,7 M1@16,3 S2@4,2 S1@6,0 S3@5,2 S0@9,0 S2@12,2 S1@14,0 S3@0,3
      S0@2,1 S1@9,1 S3@12,3 S0@14,1 S0@6,2 S2@2,7 S1@16,5 S2@4,9 S1@14,7 S2@7,12 S1@9,10 S1@11,10
      S3@7,13
      """
    :cat => """
      chair L3@3,19 M1@6,4 M2@10,8 M1@8,6 M2@20,13 M0@3,11 M0@11,11 M1@15,15 M3@16,19 S0@2,2
      S3@8,4 S2@4,10 S2@8,10 S2@10,10 S0@6,9 S0@8,9 S2@6,12 S3@5,13 S2@18,13 S0@17,13 S2@20,15
      S3@16,17 S3@1,19 S0@13,17 S2@16,19
      """
    :sailboat => """
      boat L3@4,10 L3@3,15 M3@8,2 M3@6,4 M3@4,6 M4@4,8 M1@6,6 M0@-5,11 M0@3,11 S4@8,2 S0@0,10
      S0@-5,13 S0@3,13
      """
    :fox => """
      boat L1@4,2 L5@4,10 L4@1,18 M2@8,6 M5@-4,13 M5@6,13 M0@5,10 M1@1,11 M4@-1,19 S2@6,6 S5@-2,10
      S5@8,10 S2@-1,10 S4@0,12 S5@-2,13 S0@5,12 S5@-1,19
      """
    :castle => """
      boot L0f@12,3 L0@0,9 L0f@20,9 M2@16,17 M3@8,17 S0@8,0 S0f@12,0 S0@0,6 S0f@4,6 S0@16,6
      S0f@20,6 S1@7,15 S3@5,17
      """
    :giraffe => """
      boot L0@2,10 M1f@0,5 M1f@6,16 M2f@12,22 M3@6,24 M2f@2,28 M2f@12,28 S0@2,0 S0f@6,0 S3@4,4
      S3@0,5 S3f@6,5 S2f@2,10 S3f@6,10 S0f@17,16 S2@19,20 S3f@17,20 S1@17,20 S2@17,24 S2@7,27
      S2f@15,27 S0@5,25 S0f@17,25 S2f@2,31 S2@7,31 S2f@12,31 S2@17,31 S0f@4,29 S0@5,29 S0f@14,29
      S0@15,29
      """
    :rabbit => """
      mitten L3@4,19 M0f@8,9 M3@2,23 M1@14,19 M3@12,23 S2@5,3 S2f@6,3 S0@3,2 S0f@8,2 S3@2,7 S3@5,7
      S1@3,7 S3@2,9 S1f@5,7 S0f@6,8 S1@3,9 S0f@4,9 S2@18,15 S0@16,14 S3f@19,19 S0f@20,18
      """
    :hand => """
      mitten L0@7,12 M0f@17,9 S2f@9,3 S2@8,5 S0f@11,2 S2@14,5 S0@6,4 S0@12,4 S2@17,7 S2@11,8
      S0@15,6 S2f@6,10 S0@9,7 S2f@12,10 S0f@8,9 S0@8,9 S0f@12,9 S3@12,11 S2f@0,13 S0f@13,11
      S2f@1,15 S0f@7,12 S3@2,15 S3f@14,16 S1@4,15 S1f@4,15 S1f@14,15 S2@5,19 S2@7,20 S2f@15,20
      """
    :elephant => """
      mitten L3f@18,10 L1f@14,2 M0f@6,4 M2@16,16 M3f@22,14 M1f@20,10 M2@12,18 M0@8,16 M0@22,16
      S0f@4,0 S1@7,0 S3@6,2 S3f@12,2 S3@3,4 S0@2,3 S2f@2,13 S1@7,10 S3f@10,12 S1f@9,10 S3@2,14
      S2f@2,17 S2f@12,17 S3f@19,16 S1f@18,14 S1@24,14 S3@23,16 S0@0,16 S0f@4,16 S1@27,16
      """
    :whirlwind => """
      sphinx L1@4,-14 L4@-4,14 M0f@7,-10 M3@10,-1 M5f@8,3 M2f@-8,-3 M0@-10,1 M3f@-7,10 S1@5,-11
      S0f@12,-7 S2@12,-5 S0f@11,-3 S3f@-11,3 S5@-12,5 S3f@-12,7 S4@-5,11
      """
    :swan => """
      sphinx L1@14,0 L0f@14,8 M0@-2,2 M3f@-10,20 M3f@-4,20 M0f@4,16 M0f@10,16 S3f@0,4 S0f@7,2
      S5f@6,7 S3@4,8 S4f@1,11 S0f@18,7 S1f@3,7 S1f@15,7 S4f@-2,14 S4f@10,14 S1@12,10 S1f@13,11
      """
    :pyramid => """
      sphinx L2@15,3 L0f@18,9 S0f@12,1 S3@10,5 S2f@8,3 S5f@9,7 S0@7,5 S3f@5,9 S0f@12,7 S3f@5,11
      S5@4,13 S3f@1,13 S2@5,11 S0f@8,11 S5@-4,17 S3f@-7,17 S0f@-3,15 S0f@0,15
      """
    :hand_of_hands => """
      mitten L1f@13,24 M1f@15,16 M3f@27,20 M1@17,18 M0f@29,18 M3f@21,24 M1f@19,20 S3@13,5 S1@19,3
      S1f@22,3 S3f@28,5 S1f@14,5 S1@27,5 S0@14,6 S0f@27,6 S2@18,10 S2f@23,10 S3@5,10 S1@11,8
      S1f@30,8 S3f@36,10 S2@17,12 S0f@19,9 S0@22,9 S2f@24,12 S2@8,13 S3f@11,12 S2f@33,13 S2@32,14
      S1f@8,12 S1f@16,12 S0@29,12 S0@12,13 S2f@23,16 S0f@29,13 S3f@20,16 S0@11,15 S0f@15,15
      S0@26,15 S0f@30,15 S2@7,22 S1f@1,20 S3f@7,23 S3f@10,23 S1@13,22 S3@12,24 S1f@10,24
      boot S0f@15,0 S0f@17,0 S0f@19,0 S0@22,0 S0@24,0 S0@26,0 S0@12,1 S0f@29,1 S0f@7,5 S0f@9,5
      S0f@11,5 S0@30,5 S0@32,5 S0@34,5 S0@4,6 S0f@37,6 S2@33,13 S0f@12,12 S1@25,12 S0f@17,13
      S3@20,16 S2@26,18 S0f@3,16 S0f@5,16 S0f@7,16 S0@0,17 S1f@2,19 S1f@7,23 S1f@25,24 S2f@25,28
      S2f@15,31 S0f@17,29
      """
    else => none
  }
}
