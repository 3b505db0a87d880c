Ka tae mai nga tangata Maaori.
Ka körero a Maaka mo nga whakaaro: “Nga mihi ki a koutou.”
Ka whakaahua te tangata i te keke.
