Щ┤2%Вhэ)ш·є╦KXу|I╓}H.┘╤jда 
▄wg}F(