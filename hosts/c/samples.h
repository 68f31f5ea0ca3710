// The lock, the products and the appointments that the C tests share. Each name means what it does
// in the Stet tests.
#pragma once
#include "hair.h"

// The largest harshness or damage limit that hair.h allows.
static const int64_t max_damage = INT64_C(1) << 56;

static const hair_Nature brown = {
  .eumelanin = 500, .pheomelanin = 400, .growth = 400, .damage_limit = 1000,
};

static inline hair_Product shampoo(int64_t strength) {
  return (hair_Product){{.kind = hair_Action_wash}, .strength = strength, .harshness = 1};
}

static inline hair_Product lightener(int64_t strength, int64_t harshness) {
  return (hair_Product){{.kind = hair_Action_lighten}, .strength = strength, .harshness = harshness};
}

static inline hair_Product bleach(int64_t strength) { return lightener(strength, 400); }

static const hair_Product gentle_shampoo = {{.kind = hair_Action_wash}, .strength = 600, .harshness = 0};
static const hair_Product mild = {{.kind = hair_Action_lighten}, .strength = 300, .harshness = 100};
static const hair_Product strong = {{.kind = hair_Action_lighten}, .strength = 700, .harshness = 250};

static const hair_Product copper = {
  {.kind = hair_Action_dye, .dye = {.color = {150, 60, 30}, .fade = 10, .resistance = 250}},
  .strength = 500,
  .harshness = 40,
};

static const hair_Product lilac = {
  {.kind = hair_Action_dye, .dye = {.color = {170, 150, 210}, .fade = 200, .resistance = 100}},
  .strength = 600,
  .harshness = 10,
};

static inline hair_Appointment visit(int64_t day, hair_Product product, int64_t from, int64_t to) {
  return (hair_Appointment){day, {.kind = hair_Service_treat, .treat = {product, {from, to}}}};
}

static inline hair_Appointment look(int64_t day) { return (hair_Appointment){day, {.kind = hair_Service_look}}; }

static inline hair_Appointment cut(int64_t day, int64_t length) {
  return (hair_Appointment){day, {.kind = hair_Service_cut, .cut = length}};
}

static inline hair_Appointment new_limit(int64_t day, int64_t limit) {
  return (hair_Appointment){day, {.kind = hair_Service_set_limit, .set_limit = limit}};
}
