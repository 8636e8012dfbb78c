title: Too Many Cooks
story: The soup needs one pinch of salt. Ada and Bo are both careful people, who would never salt a
story: soup without tasting it first.
lesson: Check, then act. What a cook checked may not be true by the time the cook acts on it.

pot salt 0
ruined if salt > 1: The soup is now legally a sea. A gull lands on it.

cook Ada Bo
  taste salt: tastes the soup
  if seen > 0 stop: finds it perfect, and takes the credit | finds it bland, and gets the salt
  salt += 1: salts it from a great height
