¦γ΅ξ¶lΌCγCΩ`”Ρb?`Ώ•cάΟιBuyίοϊΊζ~―G