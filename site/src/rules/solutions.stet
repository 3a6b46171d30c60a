// The par solution of each level, in the notation of notation.stet. A level's silhouette is
// whatever its solution covers.
import ./levels { Level }

pub fn par_solution(level: Level) -> Str {
  match level {
    :duck => """
      chair L0@2,4 M0@2,0 M3@10,10 S0@4,0 S2@2,4 S3@12,6 S0@6,6 S2@9,8 S0@9,6 S2@12,8 S1@12,10
      """
    :heart => """
      chair L0@3,0 M0@9,0 S3@1,2 S0@11,0 S2@14,2 S2@9,3 S3@13,3 S1@2,2 S3@1,4 S0@7,2 S3@14,4
      S3@12,5 S0@0,4 S2@3,6 S0@11,4 S2@16,6 S2@15,7 S2@3,8 S1@13,6 S3@12,8 S2@5,10 S0@5,8 S2@8,10
      S0@8,8 S2@11,10 S1@13,8 S2@7,12 S1@9,10 S1@11,10 S3@7,13
      """
    :cat => """
      chair L0@3,11 M0@2,4 M2@8,8 M2@20,13 M3@7,15 M0@11,11 M1@15,15 M3@16,19 S0@2,2 S3@8,4
      S1@10,4 S3@8,7 S2@10,9 S2@4,10 S1@6,8 S2@8,10 S0@8,8 S3@4,11 S0@6,9 S1@10,10 S0@7,11
      S2@18,13 S1@19,13 S3@18,15 S3@16,17 S3@1,19 S0@13,17 S2@16,19
      """
    :star => """
      boat L1@4,4 M1@6,0 M5@0,6 M0@-2,4 M0@4,4 M2@10,4 M0@-2,6 M4@4,10 M3@0,10 M1@6,8 M3@-2,12
      M4@-2,14 M2@2,12
      """
    :sailboat => """
      boat L1@6,2 L3@3,15 M3@8,2 M2@6,2 M1@2,4 M5@-4,10 M3@2,10 M0@3,11 S4@8,2 S0@0,10 S4@-5,13
      S4@-4,13 S0@-3,11 S2@-2,12 S1@-4,12 S0@3,13
      """
    :fox => """
      boat L1@4,2 L4@1,18 M5@8,6 M5@8,8 M0@6,6 M1@6,6 M0@6,8 M1@0,8 M5@6,13 M0@5,10 M1@1,11
      M4@-1,19 S2@6,6 S5@8,10 S4@0,12 S1@-2,10 S3@-2,13 S0@-2,12 S0@5,12 S5@-1,19
      """
    :door_key => """
      boot L2f@0,12 L0f@12,0 M1f@17,4 M2@19,12 S2@14,7 S1f@14,4 S0@12,5 S2f@14,8 S2f@19,9 S0f@21,7
      S2@23,11 S0@21,9
      """
    :castle => """
      boot L0f@12,3 L0f@20,9 M2@4,15 M0@0,11 M2@16,17 M3@8,17 M2@8,21 M3f@6,21 S0@8,0 S0f@12,0
      S0@0,6 S0f@4,6 S0@16,6 S0f@20,6 S1@5,17 S3@3,19
      """
    :giraffe => """
      boot L0@2,8 L3@2,24 S0@2,0 S0@5,0 S3@2,4 S2f@5,6 S1@3,4 S3@1,6 S0f@5,4 S1f@0,6 S3@3,8
      S1f@14,16 S2f@14,20 S2@19,20 S2f@15,21 S0f@17,19 S0@14,20 S3@14,24 S2f@2,27 S2f@5,27
      S2f@12,27 S2f@15,27 S0f@4,25 S0f@7,25 S0f@14,25 S0f@17,25 S2@4,31 S2@7,31 S2f@12,31
      S2f@15,31 S0@2,29 S0@5,29 S0f@14,29 S0f@17,29
      """
    :rabbit => """
      mitten M0f@8,9 M0@8,11 M1f@10,11 M3f@10,19 M2f@12,21 M0f@12,17 M3@2,23 M3@12,23 S2@5,3
      S2f@6,3 S0@3,2 S0f@8,2 S3@2,7 S3@5,7 S3f@3,9 S1f@2,7 S1f@5,7 S0f@6,8 S1@3,9 S0f@4,9 S2@18,15
      S0@16,14 S3f@19,19 S0f@20,18
      """
    :hand => """
      mitten L0@7,12 S2@11,3 S2f@6,5 S0@9,2 S2@14,5 S0f@8,4 S0@12,4 S2f@15,7 S2f@9,8 S0f@17,6
      S2f@6,10 S0f@11,7 S2f@12,10 S0f@8,9 S0@8,9 S0f@12,9 S3@12,11 S2@17,12 S2f@0,13 S0f@13,11
      S1@16,11 S2f@1,15 S0f@7,12 S2f@15,15 S3@2,15 S2@15,16 S3f@14,16 S0f@17,14 S1@4,15 S1f@4,15
      S2@5,19 S2@7,20 S2f@15,20
      """
    :elephant => """
      mitten L1@18,2 L3@14,16 M1@24,2 M0f@26,2 M0f@6,4 M3@8,16 M0@8,16 M0@22,16 S0f@4,0 S3f@7,2
      S1f@6,0 S3f@12,2 S3@3,4 S0@2,3 S1@17,6 S3f@20,8 S1f@19,6 S0@16,7 S2@16,11 S2f@2,13 S1@7,10
      S1@10,10 S1@13,10 S3@12,12 S3@15,12 S0f@10,11 S3@2,14 S2@4,17 S0@0,16 S0@2,16 S1@13,16
      S1@27,16
      """
    :whirlwind => """
      sphinx L1@4,-14 L4@-4,14 M0f@7,-10 M5f@8,3 M2f@-8,-3 M0@-10,1 M3f@-7,10 S1@5,-11 S0f@12,-7
      S3f@2,-3 S3f@5,-3 S0f@9,-5 S0f@12,-5 S3f@4,-1 S0f@11,-3 S3f@-11,3 S5@-12,5 S3f@-12,7
      S4@-5,11
      """
    :swan => """
      sphinx L1@14,0 L0f@14,8 M0@-2,2 M3f@-7,20 M0f@7,16 S3f@0,4 S0f@7,2 S5f@6,7 S3@4,8 S4f@1,11
      S0f@18,7 S1f@3,7 S1f@15,7 S4f@-2,14 S4f@10,14 S1@12,10 S1f@13,11 S3f@-8,18 S3@6,18 S0f@-1,16
      S2f@4,16 S5f@5,20 S3f@-8,20 S0f@-1,18 S0@3,18
      """
    :pyramid => """
      sphinx L2@15,3 M1@10,7 M2f@2,11 M4@6,21 M0@-2,13 S0f@12,1 S3f@5,5 S0f@12,3 S3f@5,7 S0f@12,5
      S3@10,9 S2f@8,7 S5f@9,11 S0@7,9 S3f@1,13 S2@5,11 S5@0,15 S5@-4,17 S3f@-7,17 S0f@-3,15
      S0f@0,15
      """
    :hand_of_hands => """
      mitten L2f@19,27 M1f@13,16 M2f@11,24 M3@13,24 M2f@15,30 M3@19,32 S3@13,5 S1@19,3 S1f@22,3
      S3f@28,5 S1f@14,5 S1f@24,5 S0@14,6 S0f@25,6 S2@18,10 S2f@25,10 S3@5,10 S1@11,8 S1f@30,8
      S3f@36,10 S2@17,12 S0f@19,9 S1@25,9 S2@8,13 S2f@8,13 S2@33,13 S2f@33,13 S0f@11,11 S2f@22,14
      S0@30,11 S1@19,12 S0@12,13 S0f@19,13 S3@22,15 S0f@29,13 S0@11,15 S0f@29,18 S3@1,21 S1f@4,19
      S3@4,23 S2f@7,24 S2@29,24 S3@8,24 S2f@23,26 S1@15,24 S3f@28,26 S0f@15,25 S0@24,25 S2@19,32
      S3f@18,32
      boot S0f@15,0 S0f@17,0 S0f@19,0 S0@22,0 S0@24,0 S0@26,0 S0@12,1 S0f@29,1 S0f@7,5 S0f@9,5
      S0f@11,5 S0@30,5 S0@32,5 S0@34,5 S0@4,6 S0f@37,6 S2f@24,13 S0f@12,12 S0@29,12 S3@14,16
      S0f@30,15 S0f@3,16 S0f@5,16 S0f@7,16 S2f@27,19 S0@0,17 S3@2,22 S1f@25,23 S1f@9,24 S3@21,28
      S2@21,30 S1f@17,28
      """
  }
}
